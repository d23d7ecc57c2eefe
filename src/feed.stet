// Sends an officer's warnings as they come due.
//
// There's no outbox. A warning stays in the queue until it's acknowledged, and only the front of
// the queue is ever sent. So one that's withdrawn, moved or overtaken while it waits needs no
// recalling, and one that a crash interrupts is just sent again.
import logging
import tasks
import server/listener
import server/state_machine
import ./coast { Coast }
import ./engine { Answer, DatedCommand, Engine, Finding, Query }
import ./parcels { Warning }
import ./refusal { Refusal }
import ./replies
import ./values { date_of }

const calendar_check_interval = 10s

// One connection's warnings. `offered` is what was due at the last look, and its client has that.
// Any number of commands can run between two looks, so only its serial shows that it's still there.
pub type Feed { officer: Text, offered: Warning? = none }

pub fn Feed.new(officer: Str) -> Feed { Feed { officer } }

// Returns the client's next line, and sends warnings until it comes.
pub fn Feed.read_line(edit self, edit connection: listener.Connection, max_size: Int) -> List<u8> {
  changes = state_machine.on_change()
  loop {
    // The watch begins before the queue is read, so that no change can slip in between.
    line = changes.watch(watch => {
      connection.flush()
      @offer_front(edit connection)
      connection.mark_idle()
      connection.read_line_or(max_size, changes, () => watch.was_woken())
    })

    return line else continue
  }
}

fn Feed.offer_front(edit self, edit connection: listener.Connection) {
  // The only line that's sent is the warning that the engine has just found due for this officer.
  claim before listener.Connection.send(_, line) {
    last state_machine.look_up<Coast, DatedCommand, Query, Answer, Refusal, Finding>(
      _, query,
    ) returned found
      and query is :next_due(officer, day)
      and officer == old @officer
      and last values.today returned today
      and today == day
      and found is :due(some(warning))
      and line == "{replies.warning(warning.deadline)}\n".bytes
  }

  // What's due is sent and logged, unless the client has it already.
  claim if succeeds {
    last state_machine.look_up<Coast, DatedCommand, Query, Answer, Refusal, Finding>(
      _, _,
    ) returned found
      and found == :due(@offered)
      and if @offered is not none and @offered != old @offered {
        listener.Connection.send returned _ and logging.info called
      }
  }

  :due(front) = state_machine.look_up(Engine, :next_due(@officer, values.today()))
    else panic("that query finds what's due")
  if front == @offered { return }
  @offered = front

  warning = front?.deadline else return
  connection.send("{replies.warning(warning)}\n")
  connection.flush()
  logging.info("warning sent", [
    ("parcel", "{warning.parcel}"),
    ("date", "{date_of(warning.date)}"),
    ("officer", "{warning.officer}"),
  ])
}

// Has every feed look at the date now and then. Sleeping until midnight would miss a clock change.
pub fn watch_calendar() {
  while tasks.sleep(calendar_check_interval) is :woke { state_machine.on_change().wake_all() }
}
