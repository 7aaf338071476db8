// The teacher's rosette, which is gold for a tablet that's as short as the teacher's own.
import ./lessons { Rating }

pub view Seal(rating: Rating) {
  <svg class="seal {rating.name}" viewBox="-20 -20 40 40" aria-hidden="true">
    <circle class="wax" r="19"/>
    <circle class="rim" r="16.5"/>
    for petal in 0..8 {
      <path d="M0 -4C-6 -10 -3 -14 0 -14S6 -10 0 -4Z" transform="rotate({petal * 45})"/>
    }
    <circle r="2.6"/>
  </svg>
}
