// Where the reader chooses the promise, and sees for whom it's kept.
import ./breakdown { Breakdown }
import ./calendar { Month }
import ./game
import ./office { Office }
import ./promise { Promise }
import ./share_readout { LateCount, Shares }

pub view PromisePanel(office: Office, month: Month) {
  <section class="promise sheet">
    <div class="pledge">
      <h3>"Who is answered in time?"</h3>
      <PromisePicker/>
      <p>
        "The portal also makes a promise, and reports how often it’s kept. That can be flattered "
        "too. It counts the same cases as the headline, so it misses everyone who is late and "
        "still waiting."
      </p>
      <p>
        "A month’s own share counts everyone who applied. While some could still make it, all we "
        "can give is a range. Promise what you like: the clerk won’t work any differently."
      </p>
    </div>
    <div class="outcomes">
      <p class="kicker">"Answered within {game.promise.days} days"</p>
      <dl class="shares">
        <Shares office={office} month={month} promise={game.promise}/>
        <LateCount office={office} promise={game.promise}/>
      </dl>
      <Breakdown office={office} month={month} promise={game.promise}/>
    </div>
  </section>
}

view PromisePicker() {
  <fieldset>
    <legend>"We promise an answer within"</legend>
    for choice in Promise.all {
      <label>
        <input
          type="radio"
          name="promise"
          value={choice.name}
          checked={game.promise == choice}
          on.change={game.make_promise(choice)}
        />
        "{choice.days} days"
      </label>
    }
  </fieldset>
}
