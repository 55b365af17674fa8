// A small picture of a mast, to tell saved arrangements apart.
import ./mast { Mast }
import ./side_view { percent_of }

pub view Thumbnail(mast: Mast) {
  <svg class="thumbnail" viewBox="0 -6 56 112" aria-hidden="true">
    for position, section in mast.sections key position {
      <rect
        class="section"
        x="23"
        y={100.0 - percent_of(mast, mast.base_of(position + 1))}
        width="10"
        height={percent_of(mast, section.height)}
      />
    }
    for _, mounted in mast.mountings {
      <rect
        class="color-{mast.tenant(mounted.tenant)?.color else 0}"
        x={15 + 10 * Int(mounted.antenna.face)}
        y={100.0 - percent_of(mast, mounted.antenna.top())}
        width="6"
        height={percent_of(mast, mounted.antenna.length)}
        rx="1"
      />
    }
  </svg>
}
