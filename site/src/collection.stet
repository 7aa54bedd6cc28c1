// The skins that the keeper has picked up, at the top of the journal.
import browser
import math { pi }
import ./keeper
import ./paint/shapes { Pen, keep_painted }
import ./paint/skin
import ./rules/shed { Condition }
import ./rules/spot { point }
import ./rules/stance { Stance }
import ./words

// A skin's picture, in grains, and the pixels to each.
const across = 144
const down = 72
const sharpness = 2

pub view Collection() {
  live skins = keeper.current.skins()

  if not @skins.is_empty() {
    // A long collection scrolls, so the keys have to be able to reach it.
    <ul class="skins" aria-label="Skins" tabindex="0">
      for keepsake in reverse @skins key keepsake {
        <li>
          <canvas
            width={across * sharpness}
            height={down * sharpness}
            aria-hidden="true"
            on.mount={await keep_painted(element, pen => paint(pen, keepsake.condition))}
          ></canvas>
          <b>{words.skin_name(keepsake.condition)}</b> " " <small>"Night {keepsake.night}"</small>
        </li>
      }
    </ul>
  }
}

fn paint(pen: Pen, condition: Condition) {
  pen.scale(sharpness, sharpness)
  middle = point(F64(across), F64(down)) / 2.0
  skin.draw(pen, condition, Stance { middle, axis: pi, posture: :slough }.pose())
}
