// The slip of paper that says what an order asks for.
import ./author
import ./envelope { EnvelopeIcon }
import ./inquiry { Mailbag }
import ./letter { Letter, describe }
import ./open_order
import ./postmark { Postmark }
import ./room { Layout, Tray }
import ./sending { LinkToSend }
import ./wording_fields { WordingFields }

pub view OrderSlip() {
  <section id="order-slip" class="slip light" aria-label="The order">
    <p class="serial">
      if open_order.level_index is some(index) {
        "Order no. {index + 1}"
      } else {
        if open_order.can_edit { "Written by you" } else { "Sent to you" }
        <Postmark best={open_order.best} par={open_order.par}/>
      }
    </p>
    if open_order.can_edit { <ModeSwitch/> }
    if author.is_editing {
      <WordingFields wording={open_order.wording} on.change={author.reword(value)}/>
    } else {
      <h2>{open_order.wording.title}</h2>
      <p class="story">{open_order.wording.story}</p>
    }
    for index, mailbag in open_order.draft.sorted_mailbags() key index {
      <div class="mailbag">
        if open_order.draft.mailbags.size > 1 { <h3>"Mailbag {index + 1}"</h3> }
        <Terms mailbag={mailbag} layout={open_order.draft.layout}/>
      </div>
    }
    <dl>
      <Figure name="Pieces" count={open_order.machine.pieces.size}/>
      <Figure name="Par" count={open_order.par}/>
      <Figure name="Your best" count={open_order.best}/>
    </dl>
    if not author.is_editing and not open_order.wording.hint.is_empty() {
      // The first order's hint is also the tutorial.
      <details open={open_order.level_index == 0}>
        <summary>"Ask the old clerk"</summary>
        <p>{open_order.wording.hint}</p>
      </details>
    }
    if open_order.docket is some(docket) { <LinkToSend parcel={docket.parcel()}/> }
  </section>
}

view ModeSwitch() {
  <div class="segmented" role="group" aria-label="Editing or playing">
    <button
      aria-label="Edit the order"
      aria-pressed={author.is_editing}
      on.click={author.set_editing(true)}
    >
      "Edit"
    </button>
    <button
      aria-label="Play the order"
      aria-pressed={not author.is_editing}
      on.click={author.set_editing(false)}
    >
      "Play"
    </button>
  </div>
}

view Figure(name: Str, count: Int?) {
  <div>
    <dt>{name}</dt>
    <dd>
      if count is some(number) { "{number}" } else { "–" }
    </dd>
  </div>
}

view Terms(mailbag: Mailbag, layout: Layout) {
  <ul>
    if mailbag.post.is_empty() { <Term place="Post" contents={none} time="all day"/> }
    for index, post in mailbag.post key index {
      <Term place="Post" contents={post.letter} time="at tick {post.tick}"/>
    }
    for tray in Tray.all {
      if mailbag.wishes.wish_for(tray) is some(wish) {
        <Term
          place="Tray {tray.label}"
          contents={wish.letter}
          time="by tick {wish.by_tick}"
          class="wanted"
        />
      } else if layout.has(:tray(tray)) {
        <Term place="Tray {tray.label}" contents={none} time="all day" class="wanted"/>
      }
    }
  </ul>
}

view Term(place: Str, contents: Letter?, time: Str, ...li) {
  <li ...>
    <b>"{place} "</b>
    <EnvelopeIcon contents={contents}/>
    <span>"{describe(contents)} " <i>{time}</i></span>
  </li>
}
