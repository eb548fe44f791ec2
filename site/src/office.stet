// The plan that has been filed, and the calls that the home office has had since.
import json { Json }
import storage
import widgets/dialog
import ./desk
import ./rules/review { review }
import ./rules/watch { Call, Status, Watch, file }
import ./words

data Saved is Json { watch: Watch? = none }

fn Saved.replace(edit self, seen: Watch?, next: Watch?) {
  // What someone else has filed or logged meanwhile is never lost.
  claim @watch == if old @watch == seen { next } else { old @watch }

  @watch = next
}

live saved = storage.slot("watch", Saved {})

pub var now = Clock.now()

pub live watch = @saved.value.watch
pub live is_unreadable = @saved.is_unreadable
pub live is_draft_filed = @watch?.filed.plan == desk.plan
pub live checked = @watch.map(it => review(it.filed.plan))

pub live status: Status? = @watch.map(it => it.status(@now))

task keep_time {
  loop {
    await sleep(5s)
    @now = Clock.now()
  }
}

pub action file_draft() {
  skip if running

  filed = file(desk.plan) else return
  if @watch is some(kept) and @status != :home {
    title = words.title(kept.filed.plan)
    detail =
      "The home office is watching “{title}”. That plan and its log of calls will be replaced."
    if not await dialog.confirm("Replace the filed plan?", detail: detail, accept: "Replace") {
      return
    }
  }

  overwrite(@watch, Watch(filed))
  desk.show(:office)
}

// `day` is the check-in that the page offered, so a press can't answer any other.
pub fn log_call(day: Size, note: Str, is_off_plan: Bool) {
  call = Call { day, at: Clock.now(), note: note.trim(), is_off_plan }
  @saved.change(it => if edit it.watch is some(kept) { kept.log(call) })
}

pub fn take_back_last_call() {
  @saved.change(it => if edit it.watch is some(kept) { kept.take_back_last_call() })
}

pub action end_watch() {
  skip if running

  detail =
    "Do this only if the team is back or the trip is off. Nobody will be told of a missed check-in."
  if @status == :home
      or await dialog.confirm(
        "End the watch?",
        detail: detail,
        accept: "End it",
        is_destructive: true,
      ) {
    overwrite(@watch, none)
  }
}

// Puts `next` in the place of the record that the person had `seen`.
fn overwrite(seen: Watch?, next: Watch?) {
  @saved.change(it => it.replace(seen, next))
}
