// The scout's verdict on the draft, and what can be done with one that has a par.
import icons { Icon }
import worker
import ../drafting
import ../panels/copy_link { CopyLink }
import ../verdict { Ruling, known_verdict }

pub view Report() {
  var latest: Ruling? = none
  live plan = drafting.current.plan
  live verdict = known_verdict(@plan, @latest)

  task search {
    restart on @plan

    if @verdict is not none { return }

    // Stopping a search ends its worker, so one isn't begun at each square of a stroke.
    await sleep(150ms)
    asked = @plan
    @latest = await worker.run(() => Ruling(asked)) else Ruling(asked)
  }

  <section class="scout" aria-label="Verdict">
    <div class="readout" class.faulty={@verdict is some(:faulty(_))} role="status">
      for i, line in @verdict?.lines() else ["Having a look…"] key i { <p>{line}</p> }
    </div>
    <div class="offers">
      if @verdict is some(:par(_)) {
        sent = drafting.current.link()
        <a class="button primary" href={sent.address()}><Icon name={icons.truck}/>"Drive it"</a>
        <CopyLink sent={sent}/>
      } else {
        <small>"A route with a par can be driven and sent."</small>
      }
    </div>
  </section>
}
