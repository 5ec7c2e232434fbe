// What people can find out from the server's replies, and from their mail.
import server/scenarios { Checkpoint, TestClient, last_as_reply, wait }
import ../../share/words
import ../cases
import ../rows { Stance }
import ../schedule

// The acres of each farm in the week that's under way.
pub fn acres_now(viewer: TestClient) -> List<Text> {
  week = viewer.send(Server.schedule.week(none)) else panic("they can't see it")
  week.farms.map(farm => words.acres(farm.acres.units))
}

pub fn stances(viewer: TestClient, number: Int) -> List<Stance?> {
  viewer.send(Server.cases.one(number)).asked.map(it => it.stance)
}

pub fn remarks_read_by(reader: TestClient, number: Int = 1) -> List<Text> {
  reader.send(Server.cases.one(number)).history.filter_map(line => line.remark)
}

// How many letters Amar, Bano and Chet have each been sent.
pub fn letters(since: Checkpoint) -> List<Int> {
  wait(30s)
  ["amar", "bano", "chet"].map(name => since.outgoing_calls("MAIL {name}@example.com").size)
}

pub fn last_letter(since: Checkpoint, name: Str) -> List<Text> {
  last_as_reply(since.outgoing_calls("MAIL {name}@example.com")).body
    .lines()
    .map(line => Text(line))
}
