// Keeps track of the list items and block quotations that a line is inside.

import ./lines { Line, Marker }

// An item's lines are indented by its number of columns.
internal type Container = quotation | item(Int, Marker)

internal type Containers {
  open: List<Container> = [],
  // The positions of the quotations, so that a blank line needn't visit each item of a deep list.
  quotations: List<Size> = [],
  // The innermost container's marker, if it's an item that has nothing in it yet.
  empty_item: Marker? = none,
}

internal fn Containers.new() -> Containers { Containers {} }
internal fn Containers.depth(self) -> Size { @open.size }
internal fn Containers.is_quoted(self) -> Bool { not @quotations.is_empty() }

// Moves past the marks and indents of the containers that the line goes on with, and counts them.
internal fn Containers.enter(self, edit line: Line) -> Size {
  for depth, container in @open {
    if line.is_blank() {
      quotation = @quotations.get(@quotations.partition_point(at => at < depth))
      return quotation else if @empty_item is none { @open.size } else { @open.size - 1 }
    }

    goes_on = match container {
      :quotation => line.skip_quote_mark()
      :item(indent, _) => line.skip_indent(indent)
    }

    if not goes_on { return depth }
  }

  @open.size
}

// Moves past the mark of a container that starts here, if one does.
internal fn start(edit line: Line, interrupts_paragraph: Bool) -> Container? {
  if line.skip_quote_mark() { return :quotation }
  (indent, marker) = try line.skip_marker(interrupts_paragraph)
  :item(indent, marker)
}

internal fn Containers.push(edit self, container: Container) {
  if container is :quotation { @quotations.push(@open.size) }
  @empty_item = if container is :item(_, marker) { marker } else { none }
  @open.push(container)
}

internal fn Containers.truncate(edit self, depth: Size) {
  if depth < @open.size { @empty_item = none }
  @open.truncate(depth)
  @quotations.truncate(@quotations.partition_point(at => at < depth))
}

// Records that a block starts, and gives its item's marker if it's the item's first.
internal fn Containers.fill(edit self) -> Marker? { @empty_item.take() }
