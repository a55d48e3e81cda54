// The players who could be a cue's source, each with what they play in the bars from..to.
import icons { Icon }
import ../desk
import ../words/reasons { Candidate }

// `used` is the row of the present source. `purpose` ends the name of each button, and `on.use` has
// the position in `candidates` of the one that was picked.
pub view Candidates(
  candidates: [Candidate],
  from: Int,
  to: Int,
  used: Int?,
  purpose: Str,
  on.use: Int,
  ...ul,
) {
  <ul class="candidates" ...>
    for position, candidate in candidates {
      player = desk.score.players[candidate.row]
      <li class="family-{player.family.name}">
        <div><strong>{player.label()}</strong> " " <small>{candidate.note}</small></div>
        for at in from..to {
          level = player.levels[at]
          <span class="dynamic level level-{level.name}">
            if level != :rest { {level.name} }
          </span>
        }
        <button
          class="small"
          aria-label="Use {player.label()} {purpose}"
          disabled={used == candidate.row}
          on.click={on.use(position)}
        >
          if used == candidate.row { <Icon name={icons.check}/> } else { "Use" }
        </button>
      </li>
    }
  </ul>
}
