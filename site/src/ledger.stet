// The tabs beside a quilt: its scores, its patterns and its journal.
import locale
import widgets/relative_time { RelativeTime }
import widgets/tabs
import ../../share/designs { Design }
import ../../share/grids { Space }
import ../../share/history { Entry, grid_of, names_in, patterns_of, sketchers_in }
import ../../share/patterns { Pattern }
import ../../share/shown_name { ShownName }
import ./cloth { BlockPicture, designs_in, Swatch }
import ./demonstration { SymmetryButtons }
import ./scoreboard { Scoreboard }
import ./spotlight { Spotlight }
import ./wording

table Tab  | label: Str {
  scores   | "Scores"
  patterns | "Patterns"
  journal  | "Journal"
}

pub view Ledger(
  history: [Entry],
  spotlight: Spotlight?,
  on.pick: Spotlight,
  on.find: Space,
  on.change_tab,
) {
  var selected = Tab.scores

  <div class="ledger">
    <tabs.Tabs
      id="ledger"
      aria-label="About this quilt"
      items={Tab.all}
      selected={@selected}
      on.select={
        @selected = value
        on.change_tab()
      }
    >
      view label(tab) { {tab.label} }
    </tabs.Tabs>
    <tabs.Panel id="ledger">
      match @selected {
        :scores => <Scoreboard history={history} spotlight={spotlight} on.pick={on.pick(value)}/>
        :patterns => <PatternList history={history} spotlight={spotlight} on.pick={on.pick(value)}/>
        :journal => <Journal history={history} on.find={on.find(value)}/>
      }
    </tabs.Panel>
  </div>
}

view PatternList(history: [Entry], spotlight: Spotlight?, on.pick: Spotlight) {
  live designs = designs_in(grid_of(history))
  live names = names_in(history)
  live sketchers = sketchers_in(history)
  live newest_first = patterns_of(history).reversed()

  // A large quilt can have over a thousand, and each row has a picture.
  var limit = 10

  // One that's being shown keeps its row, even if newer ones push it past the limit.
  fn has_row(index: Int, pattern: Pattern) -> Bool {
    index < @limit or (spotlight is some(:pattern(block, _)) and block == pattern.block)
  }

  if @newest_first.is_empty() {
    <p class="empty">"No patterns yet. It takes two people and a 2×2 block to make the first."</p>
  }
  <ul class="list patterns">
    for index, pattern in @newest_first if has_row(index, pattern) key pattern.block {
      <PatternRow
        pattern={pattern}
        designs={@designs}
        names={@names}
        sketcher={@sketchers.get(pattern.block)}
        spotlight={spotlight}
        on.pick={on.pick(value)}
      />
    }
    if @newest_first.size > @limit {
      <li><button class="link" on.click={@limit += 20}>"Show older patterns"</button></li>
    }
  </ul>
}

view PatternRow(
  pattern: Pattern,
  designs: Map<Space, Design>,
  names: Map<Text, ShownName>,
  sketcher: ShownName?,
  spotlight: Spotlight?,
  on.pick: Spotlight,
) {
  block = pattern.block
  credits = pattern.shares.keys()
    .sorted_by(id => -pattern.points_for(id))
    .map(id => "{names.get(id) else ""} +{pattern.points_for(id)}")

  <li>
    <button
      class="plain"
      aria-label="Show the {wording.block_at(block)}"
      on.click={on.pick(:pattern(block, pattern.symmetries[0]))}
    >
      <BlockPicture designs={designs} block={block}/>
    </button>
    <div>
      <strong>{wording.block_at(block)}</strong>
      <small>{locale.list(credits)}</small>
      if sketcher is some(name) { <small>"Sketched by {name}"</small> }
      <SymmetryButtons
        symmetries={pattern.symmetries}
        pressed={pattern.symmetries.filter(it => spotlight == Spotlight.pattern(block, it))}
        on.pick={on.pick(:pattern(block, value))}
      />
    </div>
    <span class="badge">{wording.points(pattern.points())}</span>
  </li>
}

view Journal(history: [Entry], on.find: Space) {
  if history.is_empty() {
    <p class="empty">"Each patch will be listed here as it's sewn."</p>
  }
  <ul class="list journal">
    for entry in history.reversed() {
      <li>
        <button
          class="plain"
          aria-label="Find patch {entry.number}"
          data-tip="Find it on the quilt"
          on.click={on.find(entry.space)}
        >
          <Swatch design={entry.piece.design}/>
        </button>
        <div>
          <p>
            <strong>{entry.quilter}</strong> " sewed {wording.place(entry.space).lower_ascii()}"
          </p>
          for sketch in entry.sketches key sketch.block {
            <p class="ending">
              "It {sketch.outcome.name} {sketch.author}'s {wording.size(sketch.block)} sketch."
            </p>
          }
          if entry.note is some(note) { <q>{note}</q> }
          <small><RelativeTime at={entry.sewn_at} is_past={true}/></small>
        </div>
        if not entry.patterns.is_empty() {
          <span class="badge warning">{wording.patterns(entry.patterns.size)}</span>
        }
      </li>
    }
  </ul>
}
