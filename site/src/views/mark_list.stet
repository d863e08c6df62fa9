// Lists of marks, in which each line is a button that replays them.
import ../game
import ../home
import ../rules/mark { Mark }
import ../words
import ./cloth { Flat, Thumbnail }

// Each line tells who did what.
pub view Stories(marks: [Mark]) {
  <MarkList lines={marks.map(mark => (mark.number, words.story(mark)))}/>
}

// Each line is shorter. Pictures are only for the marks of the family that's on the stage.
pub view Summaries(marks: [Mark], has_pictures: Bool = false) {
  <MarkList
    lines={marks.map(mark => (mark.number, words.summary(mark)))}
    has_pictures={has_pictures}
  />
}

view MarkList(lines: [(Int, Text)], has_pictures: Bool = false) {
  <ul>
    for entry in words.entries(lines) {
      <li>
        <button on.click={game.replay_latest(entry.marks)}>
          if has_pictures { <MarkedSide mark={entry.marks[0]}/> }
          <span>
            {entry.text}
            if entry.marks.size > 1 { <span class="count">" × {entry.marks.size}"</span> }
          </span>
        </button>
      </li>
    }
  </ul>
}

// Many lines may share one side of a garment, so it's drawn for its first mark and reused for the
// rest.
view MarkedSide(mark: Int) {
  live print = home.family.marks[mark].print
  live first = home.family.marks.find_where(other => {
    other.print.onto == @print.onto and other.print.side == @print.side
  }) else mark

  live layer = home.family.layer(@print.onto)

  <Thumbnail>
    if mark == @first {
      <g id="laundry-{mark}"><Flat layer={@layer} side={@print.side} detail={:small}/></g>
    } else {
      <use href="#laundry-{@first}"/>
    }
  </Thumbnail>
}
