// Finds the branches of a tree that can be treated as one thing.
//
// The tree is a list in which each folder comes just before its contents, so the branch at
// position `top` is the range `top..ends[top]`.

pub spec fn is_uniform<L: Exact>(top: Int, ends: [Size], labels: [L?]) -> Bool {
  0 <= top < ends.size
    and ends[top] <= labels.size
    and top < labels.size
    and labels[top] is not none
    and every inside in top..ends[top] { labels[inside] == labels[top] }
}

// Returns the tops of the largest branches in which everything has the same label.
pub fn largest_uniform<L: Equal>(ends: [Size], labels: [L?]) -> List<Size> {
  require ends.size == labels.size, every at in 0..ends.size { at < ends[at] <= ends.size }

  claim every top in result { is_uniform(top, ends, labels) }

  // No entry is in two of the branches.
  claim every i in 0..result.size {
    every j in 0..i { ends[result[j]] <= result[i] }
  }

  // No uniform branch is missed.
  claim every at in 0..ends.size {
    if is_uniform(at, ends, labels) {
      any top in result { top <= at < ends[top] }
    }
  }

  var tops = List<Size>(), top = 0, run_end = 0
  while top < ends.size {
    invariant run_end <= labels.size
    invariant every at in top..run_end { labels[at] == labels[top] }

    // The run of equal labels is kept between branches, so that each label is read only once.
    run_end = max(run_end, top + 1)
    while run_end < labels.size and labels[run_end] == labels[top] { run_end += 1 }
    if labels[top] is not none and ends[top] <= run_end {
      tops.push(top)
      top = ends[top]
    } else {
      top += 1
    }
  }

  tops
}
