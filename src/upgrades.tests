// state.tests has the tests of filling in the tables, since those go through the rules.
import server/saved_state
import server/scenarios { checkpoint, kill, main_host, start }
import ./helpers/accounts { id_of }
import ./helpers/canals { village }
import ./helpers/replies { last_letter, letters }
import ./main { play }
import ./state { store_options }

test "a letter that an earlier release left unsent goes after an upgrade" with scenarios {
  play(() => {
    user_id = id_of(village().officer, "bano")
    kill()
    letter = Letter { user_id, number: 1, subject: "approved", text: "It was written whole." }
    main_host().run_function(() => {
      with saved_state.Store = database.open(store_options) {
        database.change(rules.no_caller(), (_, tx) => OldLetters {}.add(edit tx, user_id, letter))
      }
    })

    since = checkpoint()
    start([])
    expect letters(since) == [0, 1, 0]
    expect last_letter(since, "bano")
      == ["It was written whole.", "", "https://app.example/applications/1"]
  })
}
