// The form on which an author sets an order's mailbags, stamps and stock.
import icons { Icon }
import ./author { revise }
import ./capitals { capitalized }
import ./draft { max_letters, max_mailbags, max_stock }
import ./frame { Post }
import ./history { closing_tick }
import ./inquiry { Mailbag }
import ./letter { Letter, Stamp, candidates, describe }
import ./open_order
import ./room { Tray, every_part }
import ./toolbox { PartIcon }
import ./wishes { Wish, Wishes }

const every_letter = candidates(Stamp.all)

pub view TermsForm() {
  live mailbags = open_order.draft.mailbags

  <section class="terms" aria-label="The order’s terms" tabindex="-1">
    for index, mailbag in @mailbags key index {
      <fieldset data-mailbag={index + 1} tabindex="-1">
        <legend>"Mailbag {index + 1}"</legend>
        <MailbagFields mailbag={mailbag} on.change={revise(it => it.mailbags[index] = value)}/>
        if @mailbags.size > 1 {
          <button class="ghost small" on.click={revise(it => _ = it.mailbags.remove(index))}>
            <Icon name={icons.x}/>"Remove mailbag {index + 1}"
          </button>
        }
      </fieldset>
    }
    if @mailbags.size < max_mailbags {
      <button
        class="small"
        on.click={revise(it => it.mailbags.push(Mailbag { post: [], wishes: Wishes {} }))}
      >
        <Icon name={icons.plus}/>"Add a mailbag"
      </button>
    }
    <StampFields/>
    <StockFields/>
  </section>
}

view MailbagFields(mailbag: Mailbag, on.change: Mailbag) {
  fn change(make_change: fn(edit Mailbag)) {
    var changed = mailbag
    make_change(edit changed)
    on.change(changed)
  }

  for index, post in mailbag.post key index {
    name = "Letter {index + 1}"
    <div class="line">
      <b>{name}</b>
      <LetterChoice
        name={name}
        letter={post.letter}
        on.change={if value is some(letter) { change(it => it.post[index].letter = letter) }}
      />
      <span>"at tick"</span>
      <Count
        name="{name} at tick"
        count={post.tick}
        most={closing_tick}
        on.change={change(it => it.post[index].tick = value)}
      />
      <button
        class="ghost icon"
        aria-label="Remove letter {index + 1}"
        on.click={change(it => _ = it.post.remove(index))}
      >
        <Icon name={icons.x}/>
      </button>
    </div>
  }
  if mailbag.post.size < max_letters {
    <button class="ghost small" on.click={change(it => it.post.push(new_post(mailbag)))}>
      <Icon name={icons.plus}/>"Add a letter"
    </button>
  }
  <WishFields tray={:a} wish={mailbag.wishes.a} on.change={change(it => it.wishes.a = value)}/>
  <WishFields tray={:b} wish={mailbag.wishes.b} on.change={change(it => it.wishes.b = value)}/>
}

// A plain question, at the first tick that's free.
fn new_post(mailbag: Mailbag) -> Post {
  var tick = 0
  while mailbag.post.any(post => post.tick == tick) { tick += 1 }
  Post { tick, letter: Letter {} }
}

view WishFields(tray: Tray, wish: Wish?, on.change: Wish?) {
  <div class="line">
    <b>"Tray {tray.label}"</b>
    <LetterChoice
      name="Tray {tray.label} wants"
      letter={wish?.letter}
      may_be_empty={true}
      on.change={on.change(value.map(letter => Wish {
        letter,
        by_tick: wish?.by_tick else closing_tick,
      }))}
    />
    if wish is some(wanted) {
      <span>"by tick"</span>
      <Count
        name="Tray {tray.label} by tick"
        count={wanted.by_tick}
        most={closing_tick}
        on.change={on.change(Wish { ..wanted, by_tick: value })}
      />
    }
  </div>
}

view StampFields() {
  <fieldset>
    <legend>"Stamps that exist"</legend>
    <div class="row">
      for stamp in Stamp.all {
        <label>
          <input
            type="checkbox"
            checked={open_order.draft.has_stamp(stamp)}
            disabled={open_order.draft.needs(stamp)}
            on.change={revise(it => it.switch_stamp(stamp, checked))}
          />
          {capitalized(stamp.name)}
        </label>
      }
    </div>
    <small>"A stamp on any post, or of any stamper, always exists."</small>
  </fieldset>
}

view StockFields() {
  <fieldset>
    <legend>"Stock"</legend>
    <div class="stock">
      for part in every_part if part != :belt key part.title() {
        name = "{capitalized(part.title())}s"
        <label>
          <PartIcon part={part}/>
          <span>{name}</span>
          <Count
            name={name}
            count={open_order.draft.stock_of(part)}
            most={max_stock}
            on.change={revise(it => it.set_stock(part, value))}
          />
        </label>
      }
    </div>
    <small>"Belts are free."</small>
  </fieldset>
}

view LetterChoice(name: Str, letter: Letter?, may_be_empty: Bool = false, on.change: Letter?) {
  <select
    aria-label={name}
    value={every_letter.find(letter) else panic("a letter isn't among the candidates")}
    on.change={on.change(every_letter[value])}
  >
    for index, choice in every_letter if choice is not none or may_be_empty key index {
      <option value="{index}">
        if choice is none { "stays empty" } else { {describe(choice)} }
      </option>
    }
  </select>
}

view Count(name: Str, count: Int, most: Int, on.change: Int) {
  <select aria-label={name} value={count} on.change={on.change(value)}>
    for choice in 0..=most { <option value="{choice}">"{choice}"</option> }
  </select>
}
