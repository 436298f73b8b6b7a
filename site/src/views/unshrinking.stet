// The words below the chart change with the aim. If that made the page shorter while it's scrolled
// to its foot, the chart would slide down. style.css does the rest of holding it still, by its
// rules on `html` and `.game`, and its samples on `.haul` and `.rope`.
import browser

// Keeps the greatest height that its children have had since the window was last resized.
pub view Unshrinking(children: view()) {
  var tallest = 0.0

  fn measure(content: HTMLElement) {
    ResizeObserver(_ => @tallest = max(@tallest, height_of(content))).observe(content)
    window.on_resize(_ => @tallest = height_of(content))
  }

  <div style.min-height="{@tallest}px"><div on.mount={measure(element)}>children()</div></div>
}

fn height_of(element: HTMLElement) -> F64 { element.get_bounding_client_rect().height }
