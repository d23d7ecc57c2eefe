// Compares the whole server with a plain list of parcels.
//
// North's newest survey is always at 100 m on March 1, and its older one sets the rate. So the
// model finds a date by one division, and shares no code with the server.
import server/scenarios { close, day, move_clock }
import ./beaches { survey_north }
import ./server { Stop, receive, restart_after, send, watch_as_ann, with_server }

with scenarios

type Lot = camp | farm | inn
type Centimeters = Int where 0 <= it <= 4
type Days = Int where 0 <= it <= 4

type Action =
  | survey(daily_retreat: Centimeters)
  | register(Lot, margin: Centimeters)
  | withdraw(Lot)
  | notice(Lot, Days)
  | acknowledge
  | next_day
  | restart(Stop)

type Actions = List<Action> where it.size <= 20

data Plot { margin: Centimeters, has_heard: Bool = false, notice: Days = 0 }

// Its dates are days of March.
data Model { today: Int = 1, daily_retreat: Centimeters = 1, plots: Map<Text, Plot> = Map() }

fn march(date: Int) -> Text { "2027-03-{date.zero_pad(2)}" }

fn Model.date(self, plot: Plot) -> Int? {
  if plot.margin == 0 { return 1 }
  if @daily_retreat == 0 { none } else { 1 + Int(plot.margin).ceil_div(@daily_retreat) }
}

fn Model.queue(self) -> List<(Int, Text)> {
  var queue = List<(Int, Text)>()
  for lot, plot in @plots {
    if not plot.has_heard and @date(plot) is some(date) { queue.push((date, lot)) }
  }

  queue.sorted()
}

fn Model.due(self) -> (Int, Text)? {
  queue = @queue()
  if queue.any(((date, lot)) => date - @today <= @plots[lot].notice) { queue[0] } else { none }
}

// Takes the action in both. Ann's requests go on her first connection, which doesn't watch.
fn Model.act(edit self, action: Action) {
  match action {
    :survey(daily_retreat) => {
      expect send("kim", "SURVEY north 2026-11-21 {100 + daily_retreat}") == "OK 2"
      before = copy self
      @daily_retreat = daily_retreat
      for lot, plot in before.plots {
        if @date(plot) != before.date(plot) { @plots[lot].has_heard = false }
      }
    }
    :register(lot, margin) => {
      plot = copy @plots.get_or_insert(lot.name, Plot { margin })
      accepted = "OK {@date(plot).map(march) else "never"}"
      expect send("ann", "REGISTER {lot.name} north {10_000 - margin}e-2")
        == if plot.margin == margin { accepted } else { "ERR exists" }
    }
    :withdraw(lot) => {
      was_registered = @plots.swap_remove(lot.name) is not none
      expect send("ann", "WITHDRAW {lot.name}") == if was_registered { "OK" } else { "ERR missing" }
    }
    :notice(lot, days) => {
      expect send("ann", "NOTICE {lot.name} {days}")
        == if @plots.has(lot.name) { "OK" } else { "ERR missing" }
      if edit @plots.get(lot.name) is some(plot) { plot.notice = days }
    }
    :acknowledge => if @due() is some((date, lot)) {
      expect send("ann", "ACK {march(date)} {lot}") == "OK"
      @plots[lot].has_heard = true
    }
    :next_day => {
      move_clock(day)
      @today += 1
    }
    :restart(how) => restart_after(how)
  }
}

test "a watcher hears of each warning that comes to the front, and of no other" (actions: Actions) {
  with_server(() => {
    survey_north()
    expect watch_as_ann("desk") == "OK"
    var model = Model {}
    for action in [Action.register(:farm, 1), :register(:inn, 2)] + actions {
      offered = model.due()
      model.act(action)
      warning = model.due().map(((date, lot)) => "WARNING {march(date)} {lot}") else ""
      if action is :restart(_) {
        close("desk")
        expect watch_as_ann("desk") == "OK\n{warning}".trim_end()
      } else {
        expect receive("desk") == if model.due() == offered { "" } else { warning }
      }

      lines = model.queue().map(((date, lot)) => "\n{march(date)} {lot}")
      expect send("ann", "QUEUE") == "OK {lines.size}{lines.join("")}"
    }
  })
}
