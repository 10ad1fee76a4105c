// The dialog in which a client practises picking a lull, without seeing the waves to come.
import icons { Icon }
import widgets/dialog
import ./chart/frame { Frame }
import ./chart/surf { Surf }
import ./chart/trip { Trip }
import ./game
import ./habit_words { Fate }
import ./rules/habits { Habit }
import ./rules/rounds { Round }
import ./session
import ./verdict { Headline }
import ./wording

pub view Practice() {
  <dialog.Dialog aria-labelledby="practice-title" class="practice" on.close={game.end()}>
    <header>
      <h2 id="practice-title">"Practise launching"</h2>
      if not game.results.is_empty() {
        <span class="badge score">
          "{game.results.count(it => it == :clear)} of {game.results.size} clear"
        </span>
      }
      <button class="icon ghost" aria-label="Close" on.click={game.end()}>
        <Icon name={icons.x}/>
      </button>
    </header>
    if game.round is some(round) {
      <Beach round={round}/>
    } else {
      <p>
        if session.is_whole {
          "This record has no unbroken stretch that's long enough. "
        } else {
          "No round can begin from {wording.stretch(session.sea.record, session.part)}, since no "
          "unbroken stretch from there is long enough. "
        }
        "A round needs a minute to watch, and {wording.duration(session.seconds)} to get clear."
      </p>
    }
  </dialog.Dialog>
}

view Beach(round: Round) {
  var seconds_shown = if Window.size().0 < 640 { 120 } else { 200 }
  live span = F64(max(session.sea.record.readings_in(@seconds_shown), session.need * 2))
  live is_over = game.phase is :finished(_) | :timed_out

  <div class="commentary"><Commentary round={round}/></div>
  <div class="view">
    <Surf
      frame={Frame { start: game.now - 0.65 * @span, span: @span }}
      trip={trip_so_far()}
      now={if @is_over { none } else { game.now }}
    />
  </div>
  <Buttons/>
  if @is_over {
    <section class="rivals" aria-labelledby="rivals-title">
      <h3 id="rivals-title">"The habits, arriving when you did"</h3>
      <dl>
        for habit in Habit.all {
          <div>
            <dt>{habit_words.title(habit)}</dt>
            <dd><Fate habit={habit} arrival={round.arrival}/></dd>
          </div>
        }
      </dl>
    </section>
  }
}

fn trip_so_far() -> Trip? {
  match game.phase {
    :paddling(taken) => Trip { from: taken.from, at: game.now, verdict: none, stage: :paddling }
    :finished(taken) => Trip {
      from: taken.from,
      at: game.now,
      verdict: taken.verdict,
      stage: trip.last_stage(taken),
    }
    else => none
  }
}

view Commentary(round: Round) {
  match game.phase {
    :ready => <Prompt title="You're on the beach">
      "You need {wording.duration(session.seconds)} with nothing over {wording.metres(session.limit)}, "
      "and you can't see what's coming."
    </Prompt>
    :watching => <Prompt title="Watch the waves">
      "You've waited {wording.length(session.sea.record, game.moment - round.arrival)}."
    </Prompt>
    :paddling(taken) => <Prompt title="Paddle!">
      "{wording.length(session.sea.record, taken.to - game.moment)} to go."
    </Prompt>
    :finished(taken) => <Headline launch={taken}/>
    :timed_out => <Prompt title="You stayed ashore">
      "That's sometimes the right call, and it doesn't count against you."
    </Prompt>
  }
}

view Prompt(title: Str, children: view()) {
  <h3>{title}</h3>
  <p>children()</p>
}

view Buttons() {
  <div class="buttons">
    // The second click of a double click is ignored, or it would launch by accident.
    <button
      class="primary call"
      autofocus
      aria-disabled={game.phase is :paddling(_)}
      on.click={if event.click_count < 2 { game.press() }}
    >
      match game.phase {
        :ready => "Start watching"
        :watching => "Go now!"
        :paddling(_) => "Paddling…"
        else => "Try again"
      }
    </button>
    <div class="segmented" role="group" aria-label="Speed">
      for speed in [1, 5, 10] {
        <button aria-pressed={speed == game.speed} on.click={game.set_speed(speed)}>
          if speed == 1 { "Real time" } else { "{speed}×" }
        </button>
      }
    </div>
  </div>
}
