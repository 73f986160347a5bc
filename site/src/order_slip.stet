// The slip of paper that says what an order asks for.
import ./envelope { EnvelopeIcon }
import ./inquiry { Mailbag }
import ./letter { Letter, describe }
import ./postmark { Postmark }
import ./room { Layout, Tray }
import ./sending { LinkToSend }
import ./wording_fields { WordingFields }
import ./workshop

pub view OrderSlip() {
  live sheet = workshop.sheet

  <section id="order-slip" class="slip light" aria-label="The order">
    <p class="serial">
      if workshop.level_index is some(index) {
        "Order no. {index + 1}"
      } else {
        if workshop.can_edit { "Written by you" } else { "Sent to you" }
        <Postmark best={@sheet.best} par={@sheet.par}/>
      }
    </p>
    if workshop.can_edit { <ModeSwitch/> }
    if workshop.is_editing {
      <WordingFields wording={@sheet.wording} on.change={workshop.reword(value)}/>
    } else {
      <h2>{@sheet.wording.title}</h2>
      <p class="story">{@sheet.wording.story}</p>
    }
    for index, mailbag in @sheet.draft.sorted_mailbags() key index {
      <div class="mailbag">
        if @sheet.draft.mailbags.size > 1 { <h3>"Mailbag {index + 1}"</h3> }
        <Terms mailbag={mailbag} layout={@sheet.draft.layout}/>
      </div>
    }
    <dl>
      <Figure name="Pieces" count={workshop.machine.pieces.size}/>
      <Figure name="Par" count={@sheet.par}/>
      <Figure name="Your best" count={@sheet.best}/>
    </dl>
    if not workshop.is_editing and not @sheet.wording.hint.is_empty() {
      // The first order's hint is also the tutorial.
      <details open={workshop.level_index == 0}>
        <summary>"Ask the old clerk"</summary>
        <p>{@sheet.wording.hint}</p>
      </details>
    }
    if workshop.docket is some(docket) { <LinkToSend parcel={docket.parcel()}/> }
  </section>
}

view ModeSwitch() {
  <div class="segmented" role="group" aria-label="Editing or playing">
    <button
      aria-label="Edit the order"
      aria-pressed={workshop.is_editing}
      on.click={workshop.set_editing(true)}
    >
      "Edit"
    </button>
    <button
      aria-label="Play the order"
      aria-pressed={not workshop.is_editing}
      on.click={workshop.set_editing(false)}
    >
      "Play"
    </button>
  </div>
}

view Figure(name: Str, count: Int?) {
  <div>
    <dt>{name}</dt>
    <dd>
      if count is some(number) { "{number}" } else { "–" }
    </dd>
  </div>
}

view Terms(mailbag: Mailbag, layout: Layout) {
  <ul>
    if mailbag.post.is_empty() { <Term place="Post" contents={none} time="all day"/> }
    for index, post in mailbag.post key index {
      <Term place="Post" contents={post.letter} time="at tick {post.tick}"/>
    }
    for tray in Tray.all {
      if mailbag.wishes.wish_for(tray) is some(wish) {
        <Term
          place="Tray {tray.label}"
          contents={wish.letter}
          time="by tick {wish.by_tick}"
          class="wanted"
        />
      } else if layout.has(:tray(tray)) {
        <Term place="Tray {tray.label}" contents={none} time="all day" class="wanted"/>
      }
    }
  </ul>
}

view Term(place: Str, contents: Letter?, time: Str, ...li) {
  <li ...>
    <b>"{place} "</b>
    <EnvelopeIcon contents={contents}/>
    <span>"{describe(contents)} " <i>{time}</i></span>
  </li>
}
