// The plan that has been filed, and the calls that the home office has had since.
import json { Json }
import storage
import widgets/dialog
import widgets/toasts
import ./desk
import ./earlier_saves
import ./rules/advice { advice_for }
import ./rules/amending { amended, obstacles }
import ./rules/call_order { latest }
import ./rules/calls { Report }
import ./rules/filing { file }
import ./rules/help { latest_call_for_help, needs_help }
import ./rules/plan { Plan }
import ./rules/review { review }
import ./rules/status { Status, status_of }
import ./rules/watch { Watch }
import ./words

data Saved is Json { watch: Watch? = none }

fn Saved.replace(edit self, seen: Watch?, next: Watch?) -> Bool {
  // What someone else has filed or logged meanwhile is never lost.
  claim @watch == if old @watch == seen { next } else { old @watch }
  claim result == (old @watch == seen)

  if @watch != seen { return false }
  @watch = next
  true
}

live saved = storage.slot("watch", Saved {}, area: :unsent)

pub var now = Clock.now()

pub live watch = @saved.value.watch
pub live is_unreadable = @saved.is_unreadable
pub live is_draft_filed = @watch?.filed.plan == desk.plan
pub live checked = @watch.map(it => review(it.filed.plan))

pub live call_for_help = if @watch is some(kept) { latest_call_for_help(kept) } else { none }
pub live advice = if @watch is some(kept) { advice_for(kept) } else { none }
pub live status: Status? = @watch.map(it => status_of(it, @now))

task carry_over { earlier_saves.carry_over("watch") }

pub fn read_clock() { @now = Clock.now() }

task keep_time {
  loop {
    await sleep(5s)
    read_clock()
  }
}

// The team of `seen` is away, and the office has yet to say whether `amended` is still that trip.
pub data Choice { seen: Watch, amended: Watch }

pub var choice: Choice? = none

pub action file_draft() {
  skip if running

  filed = file(desk.plan) else return
  if @watch is some(seen) and amended(seen, filed) is some(next) {
    @choice = Choice { seen, amended: next }
    return
  }

  detail = @watch.map(kept => why_replace(kept, filed.plan)) else ""
  if await overwrite(Watch(filed), "Replace the filed plan?", detail, "Replace") {
    desk.show(:office)
  }
}

fn why_replace(kept: Watch, plan: Plan) -> Text {
  title = words.title(kept.filed.plan)
  reasons = obstacles(kept, plan).map(words.obstacle).join(", and ")
  "The home office has “{title}” on file. It can't be amended, since {reasons}. That plan and its log of calls will be replaced.{help_warning(kept)}"
}

// It follows any other sentence about erasing this watch.
pub fn help_warning(kept: Watch) -> Str {
  if needs_help(kept) {
    " The team has called for help, and erasing the log ends that alarm."
  } else {
    ""
  }
}

pub fn copy_to_form() {
  kept = @watch else return
  desk.replace_plan(kept.filed.plan)
}

pub type Answer = amend | replace | cancel

pub fn choose(answer: Answer) {
  asked = @choice.take() else return
  next = match answer {
    :amend => asked.amended
    :replace => Watch(asked.amended.filed)
    :cancel => return
  }

  if store(asked.seen, next) { desk.show(:office) }
}

// The report names the check-in that the page offered, so a press can't answer any other. Returns
// whether it was logged.
pub fn log_call(report: Report) -> Bool {
  if @saved.change(it => if edit it.watch is some(kept) { kept.log(report) } else { false }) {
    return true
  }

  toasts.show("The watch has just changed, so the call wasn't logged. Try again.", kind: :error)
  false
}

pub action take_back_last_call() {
  skip if running

  var shortened = copy (@watch else return)
  question = if shortened.calls.last() is some(call) and latest(shortened.calls) != call {
    "Take back the call that came on {words.moment(shortened.filed.plan, call.at)}?"
  } else {
    "Take back the last call?"
  }

  shortened.take_back_last_call()
  detail = if @call_for_help is not none and not needs_help(shortened) {
    "It's a call for help. It will be erased, and that ends its alarm."
  } else {
    "Its time, and what was noted from it, will be erased."
  }

  _ = await overwrite(shortened, question, detail, "Take it back")
}

pub action end_watch() {
  skip if running

  detail = if @status == :home {
    "The filed plan and its log of calls will be erased."
  } else {
    "Do this only if the team is back or the trip is off. Nobody will be told of a missed check-in."
  }

  warning = help_warning(@watch else return)
  _ = await overwrite(none, "End the watch?", "{detail}{warning}", "End it")
}

// A yes is for the calls that had been logged when it was asked, and not for one that comes later.
pub action stand_down() {
  skip if running

  seen = copy (@watch else return)
  detail = "Do this only if the team no longer needs help. Its check-ins are still expected."
  if not await dialog.confirm(
    "Stand down the call for help?",
    detail: detail,
    accept: "Stand it down",
    is_destructive: true,
  ) {
    return
  }

  var calm = copy seen
  calm.stand_down(Clock.now())
  _ = store(seen, calm)
}

// Asks first, if there's anything to lose, and returns whether it went ahead.
fn overwrite(next: Watch?, question: Str, detail: Str, accept: Str) -> Bool {
  seen = copy @watch
  if seen is not none
      and not await dialog.confirm(question, detail: detail, accept: accept, is_destructive: true) {
    return false
  }

  store(seen, next)
}

// This is the only way to erase any of the record. `seen` is the one that the office was asked
// about.
fn store(seen: Watch?, next: Watch?) -> Bool {
  if @saved.change(it => it.replace(seen, next)) { return true }
  toasts.show("The watch was changed in another tab, so it's been left as it is.", kind: :error)
  false
}
