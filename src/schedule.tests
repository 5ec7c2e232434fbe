import test_tabs { BrowserTab, css }
import server/scenarios { wait }
import ./helpers/canals { farmer_of, published }
import ./helpers/screens { bars_on, table_rows }
import ./main { play }

test "the table has each farm's turn, and they add up to the week" with scenarios, test_tabs {
  play(() => {
    tab = published().open_tab("/")
    expect table_rows(tab) == [
      "Amar | 10 | 20 min | Mon 6:20 am | Thu 5:40 pm | 83 h 20 min | 36 h",
      "Bano | 6 | 0 min | Thu 5:40 pm | Sat 7:40 pm | 50 h | 25 h 40 min",
      "Chet | 4 | 1 h | Sat 8:40 pm | Mon 6:00 am | 33 h 20 min | 21 h 20 min",
    ]
    expect tab.is_visible(
      "20 acres share 166 h 40 min of water. With 1 h 20 min of travel, that makes 168 h."
    )
  })
}

test "the chart splits a turn among the days that it covers" with scenarios, test_tabs {
  play(() => {
    tab = published().open_tab("/")
    days = List.filled_by(7, i => tab.texts(css(bars_on(i + 1))).join(" "))
    expect days == ["Amar", "Amar", "Amar", "Amar Bano", "Bano", "Bano Chet", "Chet"]

    // On Saturday, Chet has the last 560 of 1,440 minutes.
    style = tab.attribute(css(bars_on(6), text: "Chet"), "style") else ""
    expect style.contains("left: 61.1") and style.contains("width: 38.8")
  })
}

test "each row of the chart names the day that begins at its midnight" with scenarios, test_tabs {
  play(() => {
    tab = published().open_tab("/")
    expect tab.texts(css(".day b")) == ["Mon", "Tue", "Wed", "Thu", "Fri", "Sat", "Sun"]
    expect tab.texts(css(".day .next-day")) == ["Tue", "Wed", "Thu", "Fri", "Sat", "Sun", "Mon"]

    // The night is marked beside the turns, and not over them.
    expect tab.count(css(".day > .night-band")) == 7
  })
}

test "the weeks go from the first schedule to two weeks ahead" with scenarios, test_tabs {
  play(() => {
    tab = published().open_tab("/?week=0001-01-01")
    expect tab.is_visible("Week of Mon 1 Mar 2027") and not tab.is_visible("Earlier")
    tab.click("Later")
    expect tab.is_visible("Week of Mon 8 Mar 2027")
    tab.visit("/?week=9999-12-31")
    expect tab.is_visible("Week of Mon 15 Mar 2027") and not tab.is_visible("Later")
  })
}

test "a farmer sees where the water is, and when their next turn comes" with scenarios, test_tabs {
  play(() => {
    // It's 2:30 pm on Monday in India.
    chet = farmer_of(published(), "Chet", "chet")
    tab = chet.open_tab("/")
    expect tab.texts(css(".today p")) == [
      "Sat 6 Mar, 8:40 pm",
      "Starts in 5 days 6 h, and lasts 33 h 20 min, until Mon 6:00 am.",
      "With Amar",
      "Until Thu 5:40 pm.",
    ]
    tab.close()

    wait(5 * 24h + 5h + 30m)
    expect chet.open_tab("/").texts(css(".today p"))[2..]
      == ["On its way to Chet", "Due Sat 8:40 pm."]
    wait(1h)
    expect chet.open_tab("/").texts(css(".today p"))[..2]
      == ["The water is yours", "33 h left, until Mon 6:00 am."]
  })
}

test "the chart marks a farmer's own turn, and the present minute" with scenarios, test_tabs {
  play(() => {
    tab = farmer_of(published(), "Chet", "chet").open_tab("/")
    expect tab.count(css(".bar.mine")) == 2 and tab.count(css("{bars_on(7)}.mine")) == 1
    expect tab.count(css(".day:nth-child(2) .now")) == 1 and tab.count(css(".now")) == 1

    // It's 510 minutes since dawn.
    expect (tab.attribute(css(".now"), "style") else "").contains("left: 35.4")
  })
}

test "once a farmer's turn is over, their next is in the following week" with scenarios {
  play(() => {
    amar = farmer_of(published(), "Amar", "amar")
    wait(4 * 24h)
    today = amar.send(Server.schedule.today()) else panic("amar may see it")
    expect today.flowing.farm.name == "Bano"
    expect today.mine.map(it => (it.week - today.week, it.turn.start)) == [(1, 20)]
  })
}
