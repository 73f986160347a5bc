// The slip of paper that says what a level asks for.
import ./envelope { EnvelopeIcon }
import ./inquiry { Mailbag }
import ./letter { Letter, describe }
import ./level { Level }
import ./room { Tray }

pub view OrderSlip(level: Level, number: Int, pieces: Int, best: Int?) {
  live trays = Tray.all.filter(tray => level.puzzle.fixtures.tiles.has(:tray(tray)))

  <section id="order-slip" class="slip light" aria-label="The order">
    <p class="serial">"Order no. {number}"</p>
    <h2>{level.title}</h2>
    <p class="story">{level.story}</p>
    for index, mailbag in level.puzzle.mailbags key index {
      <div class="mailbag">
        if level.puzzle.mailbags.size > 1 { <h3>"Mailbag {index + 1}"</h3> }
        <Terms mailbag={mailbag} trays={@trays}/>
      </div>
    }
    <dl>
      <div><dt>"Pieces"</dt><dd>"{pieces}"</dd></div>
      <div><dt>"Par"</dt><dd>"{level.par}"</dd></div>
      <div>
        <dt>"Your best"</dt>
        <dd>
          if best is some(count) { "{count}" } else { "–" }
        </dd>
      </div>
    </dl>
    // The first order's hint is also the tutorial.
    <details key={level.id} open={number == 1}>
      <summary>"Ask the old clerk"</summary>
      <p>{level.hint}</p>
    </details>
  </section>
}

view Terms(mailbag: Mailbag, trays: [Tray]) {
  <ul>
    if mailbag.post.is_empty() { <Term place="Post" contents={none} time="all day"/> }
    for post in mailbag.post key post.tick {
      <Term place="Post" contents={post.letter} time="at tick {post.tick}"/>
    }
    for tray in trays {
      if mailbag.order.wish_for(tray) is some(wish) {
        <Term
          place="Tray {tray.label}"
          contents={wish.letter}
          time="by tick {wish.by_tick}"
          class="wanted"
        />
      } else {
        <Term place="Tray {tray.label}" contents={none} time="all day" class="wanted"/>
      }
    }
  </ul>
}

view Term(place: Str, contents: Letter?, time: Str, ...li) {
  <li ...>
    <b>"{place} "</b>
    <EnvelopeIcon contents={contents}/>
    <span>"{describe(contents)} " <i>{time}</i></span>
  </li>
}
