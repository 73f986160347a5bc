// The fields for an order's title, story and hint, which are saved at each key.
import ./wording { Wording, max_prose, max_title }

const title_id = "order-title"

pub fn focus_title() { Window.focus(title_id) }

pub view WordingFields(wording: Wording, on.change: Wording) {
  <Field
    id={title_id}
    name="Title"
    text={wording.title}
    fewest={1}
    most={max_title}
    is_one_line={true}
    on.change={on.change(Wording { ..wording, title: value })}
  />
  <Field
    name="Story"
    text={wording.story}
    on.change={on.change(Wording { ..wording, story: value })}
  />
  <Field name="Hint" text={wording.hint} on.change={on.change(Wording { ..wording, hint: value })}/>
}

view Field(
  name: Str,
  id: Literal? = none,
  text: Str,
  fewest: Int = 0,
  most: Int = max_prose,
  is_one_line: Bool = false,
  on.change: Text,
) {
  // Text that doesn't fit stays in the field, for the author to mend.
  var unsaved: Text? = none
  live shown: Text = @unsaved else text

  fn enter(typed: Str) {
    if fewest <= typed.char_count() <= most {
      @unsaved = none
      on.change(typed)
    } else {
      @unsaved = typed
    }
  }

  <label>
    {name}
    if is_one_line {
      <input id={id} aria-invalid={@unsaved is not none} value={@shown} on.input={enter(value)}/>
    } else {
      <textarea
        id={id}
        aria-invalid={@unsaved is not none}
        value={@shown}
        on.input={enter(value)}
      ></textarea>
    }
  </label>
  <p role="status">
    if @unsaved is some(typed) {
      "Not saved: it has {typed.char_count()} characters, and may have {fewest} to {most}."
    }
  </p>
}
