// Asks for a file's name at the foot of the screen, and asks again before replacing anything.
import extra/tui { Event, Key }
import ./app { App }
import ./disk
import ./file_names

pub table Errand | label: Str  | cancelled: Str {
  save           | "Save as: " | "Nothing was saved."
  open           | "Open: "    | "Nothing was opened."
}

pub data Prompt { errand: Errand, name: Text, is_confirming: Bool = false }

pub fn begin(edit state: App, errand: Errand) {
  state.is_running = false
  state.prompt = Prompt { errand, name: state.last_file?.name else "" }
}

// A prompt takes every plain key until it's over. Returns false for others, such as Ctrl-C.
pub fn handle(edit state: App, asking: Prompt, event: Event) -> Bool {
  match event {
    :key(key, :plain) => press(edit state, asking, key)

    // Some terminals send this for Backspace.
    :key(:char('h'), :ctrl) => press(edit state, asking, :backspace)
    :paste(text) if not asking.is_confirming => state.prompt = asking.with_pasted(text)
    else => return false
  }

  true
}

fn press(edit state: App, asking: Prompt, key: Key) {
  if asking.is_confirming {
    return if key is :char('y') {
      carry_out(edit state, asking)
    } else {
      cancel(edit state, asking)
    }
  }

  var name = copy asking.name
  match key {
    :escape => return cancel(edit state, asking)
    :enter if name.is_empty() => return cancel(edit state, asking)
    :enter => return carry_out(edit state, asking)
    :backspace => _ = name.pop()
    :char(typed) => name.push_char(typed)
    else => {}
  }

  state.prompt = Prompt { ..asking, name }
}

// A line break that was copied with a name is left out.
fn Prompt.with_pasted(self, text: Str) -> Prompt {
  var name = copy @name
  for pasted in text.chars {
    if not pasted.is_unsafe_to_print() { name.push_char(pasted) }
  }

  Prompt { ..self, name }
}

fn cancel(edit state: App, asking: Prompt) {
  state.prompt = none
  state.message = asking.errand.cancelled
}

// The user has given a name, or has just agreed to a question about it.
fn carry_out(edit state: App, asking: Prompt) {
  state.prompt = none
  question = Prompt { ..asking, is_confirming: true }
  {
    match asking.errand {
      :save => state.save(asking.name, may_replace: asking.is_confirming)
      :open if not asking.is_confirming and state.unsaved_work() is not none =>
        state.prompt = question
      :open => state.open(asking.name)
    }
  } catch e {
    match e {
      disk.NameTaken(_) => state.prompt = question
      disk.Failure(failure) => state.message =
        file_names.fit("Can't {asking.errand.name} ", asking.name, ": {failure.reason}")
    }
  }
}

pub fn Prompt.text(self, state: App) -> Text {
  if not @is_confirming { return file_names.fit(@errand.label, @name, "█") }
  match @errand {
    :save => {
      news = if state.last_file?.name == @name {
        "has changed on the disk"
      } else {
        "already exists"
      }

      file_names.fit("", @name, " {news}. Replace it? (y/n)")
    }
    :open => {
      work = state.unsaved_work() else panic("it only asks about unsaved work")
      file_names.fit("Your {work} won't be kept. Open ", @name, "? (y/n)")
    }
  }
}

pub fn Prompt.key_help(self) -> [Str; 2] {
  [if @is_confirming { "y yes  n no" } else { "Enter accept  Backspace erase  Esc cancel" }, ""]
}
