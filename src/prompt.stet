// The questions at the foot of the screen: a file's name, and whether to replace a file or to lose
// unsaved work.
import extra/term_ui as ui
import extra/tui { Event, Key }
import ./app { App }
import ./disk
import ./file_names

pub table Errand | label: Str  | cancelled: Str {
  save           | "Save as: " | "Nothing was saved."
  open           | "Open: "    | "Nothing was opened."
}

pub type Prompt =
  | name(Errand, Text)     // the name so far
  | confirm(Errand, Text)  // whether to go on with that name, and lose a file or unsaved work
  | confirm_quit

pub fn begin(edit state: App, errand: Errand) {
  state.is_running = false
  state.prompt = :name(errand, state.last_file?.name else "")
}

// The storm doesn't wait for the answer.
pub fn begin_quitting(edit state: App) {
  if state.unsaved_work() is none { ui.quit() } else { state.prompt = :confirm_quit }
}

// Returns whether the prompt took the event. No prompt takes Ctrl-C.
pub fn handle(edit state: App, asking: Prompt, event: Event) -> Bool {
  match asking {
    :name(errand, name) if event is :paste(text) =>
      state.prompt = :name(errand, with_pasted(name, text))
    :name(errand, name) if key_of(event) is some(key) => type_name(edit state, errand, name, key)
    :confirm(errand, name) if key_of(event) is some(key) => if key is :char('y') {
      carry_out(edit state, errand, name, is_confirmed: true)
    } else {
      cancel(edit state, errand)
    }
    :confirm_quit if event is :key(key, :plain) => {
      state.prompt = none

      // Any other key goes on to do what it usually does.
      if key is not :char('q') { return false }
      ui.quit()
    }
    else => return false
  }

  true
}

fn key_of(event: Event) -> Key? {
  match event {
    :key(key, :plain) => key

    // Some terminals send this for Backspace.
    :key(:char('h'), :ctrl) => :backspace
    else => none
  }
}

fn type_name(edit state: App, errand: Errand, so_far: Str, key: Key) {
  var name = Text(so_far)
  match key {
    :escape => return cancel(edit state, errand)
    :enter if name.is_empty() => return cancel(edit state, errand)
    :enter => return carry_out(edit state, errand, name, is_confirmed: false)
    :backspace => _ = name.pop()
    :char(typed) => name.push_char(typed)
    else => {}
  }

  state.prompt = :name(errand, name)
}

// A line break that was copied with a name is left out.
fn with_pasted(so_far: Str, text: Str) -> Text {
  var name = Text(so_far)
  for pasted in text.chars {
    if not pasted.is_unsafe_to_print() { name.push_char(pasted) }
  }

  name
}

fn cancel(edit state: App, errand: Errand) {
  state.prompt = none
  state.message = errand.cancelled
}

// The user has given a name, or has just agreed to a question about it.
fn carry_out(edit state: App, errand: Errand, name: Str, is_confirmed: Bool) {
  state.prompt = none
  {
    match errand {
      :save => state.save(name, may_replace: is_confirmed)
      :open if not is_confirmed and state.unsaved_work() is not none =>
        state.prompt = :confirm(errand, name)
      :open => state.open(name)
    }
  } catch e {
    match e {
      disk.NameTaken(_) => state.prompt = :confirm(errand, name)
      disk.Failure(failure) =>
        state.message = file_names.fit("Can't {errand.name} ", name, ": {failure.reason}")
    }
  }
}

pub fn Prompt.text(self, state: App) -> Text {
  match self {
    :name(errand, name) => file_names.fit(errand.label, name, "█")
    :confirm(:save, name) => {
      news = if state.last_file?.name == name {
        "has changed on the disk"
      } else {
        "already exists"
      }

      file_names.fit("", name, " {news}. Replace it? (y/n)")
    }
    :confirm(:open, name) => file_names.fit("{loss_warning(state)} Open ", name, "? (y/n)")
    :confirm_quit => "{loss_warning(state)} Press q again to quit."
  }
}

fn loss_warning(state: App) -> Text {
  work = state.unsaved_work() else panic("it only asks about unsaved work")
  "Your {work} won't be kept."
}

// Returns none if the screen's own keys still work.
pub fn Prompt.key_help(self) -> [Str; 2]? {
  match self {
    :name(_, _) => ["Enter accept  Backspace erase  Esc cancel", ""]
    :confirm(_, _) => ["y yes  n no", ""]
    :confirm_quit => none
  }
}
