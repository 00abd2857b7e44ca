// A menu on a terminal. It only gathers a reply, and leaves the caller to say what typed text
// means. extra/prompt's menu would search the choices for it, and so pick what a pipe doesn't.
import screen_io
import extra/term_ui as ui
import extra/tui

pub type Reply =
  | marked(Size)  // Enter was pressed with nothing typed, and the mark on this row.
  | typed(Text)
  | escaped

// Shows the rows until Enter or Esc. The mark starts at `suggested`, and the arrows move it. While
// there's text, it's on the row that `preview` gives. Fails with Interrupted at Ctrl-C or Ctrl-D.
pub fn show(question: Str, rows: [Text], suggested: Size?, preview: fn(Str) -> Size?) -> Reply {
  var menu = Menu { cursor: suggested }
  options = ui.Options {
    theme: ui.Theme { inactive_selection: tui.Style {} },
    uses_mouse: false,
    leaves_type_ahead: true,
    drops_stray_enter: suggested is not none,
  }

  _ = ui.run_without_undo(options, (edit provider) => with ui.View = edit provider {
    menu.view(question, rows, preview)
  })

  menu.reply else fail screen_io.Interrupted {}
}

// `cursor` is where the arrows left the mark, and `reply` is none until there is one.
type Menu { cursor: Size?, typed: Text = "", reply: Reply? = none }

fn Menu.view(edit self, question: Str, rows: [Text], preview: fn(Str) -> Size?) {
  mark = if @typed.is_empty() { @cursor } else { preview(@typed) }
  ui.intercept_keys(event => {
    match event {
      :key(:up, :plain) | :key(:char('p'), :ctrl) => @move_to((mark else 0) - 1, rows.size)
      :key(:down, :plain) | :key(:char('n'), :ctrl) => @move_to((mark else -1) + 1, rows.size)
      :key(:escape, :plain) => @finish(:escaped, question)
      :key(:char('d'), :ctrl) => ui.quit()
      else => return false
    }

    true
  })

  ui.text(question)
  in_view = mark else 0
  paged = ui.list("rows", rows.size, in_view, takes_focus: false, height: :fit, at => {
    if mark == at {
      ui.text("> {rows[at]}", style: ui.theme().focus)
    } else {
      ui.text("  {rows[at]}")
    }
  })

  if paged != in_view { @move_to(paged, rows.size) }

  if ui.text_input("reply", edit @typed, placeholder: "Type a choice, or use the arrows") {
    reply: Reply = if @typed.is_empty() and @cursor is some(at) {
      :marked(at)
    } else {
      :typed(@typed)
    }

    @finish(reply, "{question} {if mark is some(at) { rows[at] } else { @typed }}")
  }
}

// The mark wraps at the ends, and takes the place of what was typed.
fn Menu.move_to(edit self, row: Int, count: Size) {
  @cursor = row.floor_mod(count)
  @typed = ""
}

fn Menu.finish(edit self, reply: Reply, left_on_screen: Str) {
  @reply = reply
  ui.print(left_on_screen)
  ui.quit()
}
