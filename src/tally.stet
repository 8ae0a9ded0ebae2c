// Counts what happened, so that a reader can see how hard the rules were tried.
import ./events { Event }
import ./messages { Serial, Subscriber }

pub type Tally {
  made: Int = 0,
  applied: Int = 0,
  rejected: Int = 0,
  corrected: Int = 0,
  withdrawn: Int = 0,
  cancelled: Int = 0,
  held: Set<Subscriber> = Set(),  // Those who are waiting for a clerk in the current run.
  last_rejected: Map<Subscriber, Serial> = Map(),  // Also in the current run.
  applied_during_holds: Int = 0,
  sent: Int = 0,
  lost: Int = 0,
  repeated: Int = 0,
  delayed: Int = 0,
  missed: Int = 0,
  publisher_crashes: Int = 0,
  house_crashes: Int = 0,
  crashes_before_reply: Int = 0,
}

pub fn Tally.new() -> Tally { Tally {} }

pub fn Tally.begin_run(edit self) {
  @held.clear()
  @last_rejected.clear()
}

pub fn Tally.count(edit self, event: Event) {
  match event {
    :publisher_saved(_, :add(_)) => @made += 1
    :publisher_saved(subscriber, :resolve(resolution)) => {
      if resolution is :withdraw { @withdrawn += 1 } else { @corrected += 1 }
      @held.swap_remove(subscriber)
    }
    :publisher_saved(_, :cancel(_)) => @cancelled += 1
    :publisher_saved(_, :acknowledge | :hold(_)) => {}
    :house_saved(request, account) => if account.verdict is :applied {
      @applied += 1
      if not @held.is_empty() { @applied_during_holds += 1 }
    } else if @last_rejected.put(request.subscriber, request.serial) != request.serial {
      // A house whose disk lied may reject a request twice, which is still one rejection.
      @rejected += 1
      @held.add(request.subscriber)
    }
    :sent(_) => @sent += 1
    :lost(_) => @lost += 1
    :repeated(_) => @repeated += 1
    :delayed(_, _) => @delayed += 1
    :missed(_) => @missed += 1
    :crashed(:publisher(_), _) => @publisher_crashes += 1
    :crashed(:house, point) => {
      @house_crashes += 1
      if point is :after_saving { @crashes_before_reply += 1 }
    }
    :save_dropped(_, _) | :received(_) | :restarted(_) => {}
  }
}

pub fn Tally.lines(self, shows_cancelled: Bool) -> List<Text> {
  waiting = @made - @applied - @withdrawn - @cancelled
  cancelled = if shows_cancelled { "{@cancelled} cancelled, " } else { "" }
  [
    "changes     {@made} made, {@applied} applied, {@withdrawn} withdrawn, {cancelled}{waiting} waiting",
    "rejections  {@rejected} in all, {@corrected} corrected, {@withdrawn} withdrawn",
    "flow        {@applied_during_holds} applied while another subscriber was held",
    "messages    {@sent} sent, {@lost} lost, {@repeated} repeated, {@delayed} delayed, "
      + "{@missed} found their node down",
    "crashes     {@publisher_crashes} at publishers, {@house_crashes} at the house "
      + "({@crashes_before_reply} between saving and replying)",
  ]
}
