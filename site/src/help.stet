// A sheet that explains the shorthand, and lists every stitch.
import icons { Icon }
import widgets/dialog
import ./chart_view { Swatch }
import ./guide { Topic }
import ./spellings { other_spellings }
import ./stitches { Basic, Cable, Stitch, Strand }

pub view Help(on.close) {
  <dialog.Sheet
    side={:right}
    class="help"
    aria-label="How to write a pattern"
    on.close={on.close()}
  >
    <header>
      <h2>"How to write a pattern"</h2>
      <button class="ghost icon" aria-label="Close" on.click={on.close()}>
        <Icon name={icons.x}/>
      </button>
    </header>
    for topic in Topic.all {
      <h3>{guide.heading_of(topic)}</h3>
      <dl>
        for tip in guide.tips key tip.sample {
          if tip.topic != topic { continue }
          <dt><code>{tip.sample}</code></dt>
          <dd>{tip.meaning}</dd>
        }
      </dl>
    }
    <h3>"Saving"</h3>
    <p>
      "Your patterns are saved only in this browser, which can lose them. For a second copy, use Export to download a pattern's text. Open brings it back."
    </p>
    <h3>"Stitches"</h3>
    <p class="muted">
      "The numbers are the loops that a stitch uses and makes. A # stands for how many."
    </p>
    <ul>
      for basic in Basic.all {
        <StitchEntry stitch={:basic(basic)} also={other_spellings(basic)}/>
      }
      <StitchEntry
        stitch={:cable(Cable {
          lean: :right,
          over: Strand { width: 2 },
          under: Strand { width: 2 },
        })}
        also={["C4B", "and others from 1/1 to 8/8"]}
      />
      <StitchEntry
        stitch={:cable(Cable {
          lean: :left,
          over: Strand { width: 2 },
          under: Strand { width: 1, is_purled: true },
        })}
        also={["T3F"]}
      />
    </ul>
  </dialog.Sheet>
}

view StitchEntry(stitch: Stitch, also: List<Text>) {
  <li>
    <span class="symbol"><Swatch stitch={stitch}/></span>
    <div>
      <strong>{stitch.short()}</strong>
      " {stitch.meaning()}"
      <small>{also.join(" · ")}</small>
    </div>
    <span class="loops">"{stitch.uses()} → {stitch.makes()}"</span>
  </li>
}
