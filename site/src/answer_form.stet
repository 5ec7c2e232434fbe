// What a change means for one of the reader's own farms, and where they agree or object.
import calls
import ../../share/harm { Effect }
import ../../share/words
import ../../src/answers { Question }
import ../../src/cases { Case }
import ../../src/standings { Standing }
import ./badges { AnswerBadge, mark_of }
import ./comparison { OwnEffect }

pub view OwnFarm(case: Case, effect: Effect) {
  live asked = case.asked.first_where(it => it.farm_id == effect.farm.id)

  <div class="card stack call-to-act screen-only">
    <div class="row">
      <h2>"For your farm, {effect.farm.name}"</h2>
      if @asked is some(asked) {
        <AnswerBadge mark={mark_of(asked)}/>
      }
    </div>
    <p class="verdict">
      {words.how_hurt(effect) else "It loses no time, and gains no night hours."}
    </p>
    <OwnEffect effect={effect}/>
    if @asked is some(asked) and asked.deadline?.has_passed == false {
      <AnswerForm case={case} asked={asked}/>
    }
  </div>
}

view AnswerForm(case: Case, asked: Standing) {
  live decision = calls.deciding_on(Question {
    number: case.number,
    schedule: case.schedule,
    farm_id: asked.farm_id,
    stance: asked.stance,
  })

  var is_reconsidering = false

  if asked.stance is not none and not @is_reconsidering {
    <div><button on.click={@is_reconsidering = true}>"Change my answer"</button></div>
  } else {
    <form
      on.submit={
        await Server.answers.give(@decision.seen, form)
        @is_reconsidering = false
      }
    >
      <div>
        <label>
          "What should the officer know?"
          <textarea name="remark" rows="2"></textarea>
        </label>
        <small class="muted">
          "An objection needs a reason. Only you and the officer can read it."
        </small>
      </div>
      <div class="row">
        <button class="primary" name="stance" value="agrees">"I agree"</button>
        <button class="danger" name="stance" value="objects">"I object"</button>
      </div>
    </form>
  }
}
