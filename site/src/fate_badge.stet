// What became of a piece, in a word or three.
import ../../share/fate { Fate }

pub view FateBadge(fate: Fate, mentions_turning: Bool = false) {
  match fate {
    :won(spot) => <span class="badge success">
      if mentions_turning and spot.is_turned { "Won, turned" } else { "Won" }
    </span>
    :no_room => <span class="badge">"No room"</span>
    :no_clean_cut => <span class="badge">"No clean cut"</span>
  }
}
