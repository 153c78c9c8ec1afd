// Which tags belong to which asset. An asset is known here by its row, which is its position in the
// register.

// Where a tag is among `by_row`.
data Place { row: Size, index: Size }

// Each row has its earlier tags, oldest first, and then its present one.
pub type TagIndex { pub readonly by_row: List<List<Text>>, places: Map<Text, Place> }
  // No tag, present or earlier, belongs to two assets, so one read never clears two.
  claim every j in 0..@by_row.size {
    every i in 0..j {
      every tag in @by_row[i] { not @by_row[j].has(tag) }
    }
  }

  // `places` has just those tags, each with where it is.
  claim every tag: Text {
    if @places.get(tag) is some(place) {
      place.row < @by_row.size
        and place.index < @by_row[place.row].size
        and @by_row[place.row][place.index] == tag
    }
  }
  claim every row, tags in @by_row {
    every index, tag in tags {
      @places.get(tag) is some(place) and place.row == row and place.index == index
    }
  }

pub fn TagIndex.new() -> TagIndex { TagIndex { by_row: [], places: Map() } }

pub fn TagIndex.tags_of(self, row: Int) -> [Text] { @by_row.get(row) else [] }

// Returns the row that has this as its present tag or an earlier one.
pub fn TagIndex.owner(self, tag: Str) -> Size? {
  claim every row: Int { (result == row) == @tags_of(row).has(tag) }

  @places.get(tag)?.row
}

// Adds a row, whose only tag this is.
pub fn TagIndex.add_row(edit self, tag: Str) {
  proved require @owner(tag) is none
  claim @by_row.size == old @by_row.size + 1
  claim every row: Int {
    if row == old @by_row.size {
      @tags_of(row) == [tag]
    } else {
      @tags_of(row) == (old self).tags_of(row)
    }
  }

  @places[tag] = Place { row: @by_row.size, index: 0 }
  @by_row.push([tag])
}

// An asset keeps its tags and gains the new one, unless that's one of them already. Then it loses
// those that came after.
pub spec fn after_retag(tags: [Text], new_tag: Text) -> [Text] {
  if tags.find(new_tag) is some(index) { tags[..index + 1] } else { tags + [new_tag] }
}

// Makes this the row's present tag. If it's an earlier one, the tags since then are freed.
pub fn TagIndex.retag(edit self, row: Size, new_tag: Str) {
  proved require row < @by_row.size and (@owner(new_tag) is none or @owner(new_tag) == row)
  claim @by_row.size == old @by_row.size
  claim @tags_of(row) == after_retag((old self).tags_of(row), new_tag)
  claim every other: Int { other == row or @tags_of(other) == (old self).tags_of(other) }

  if @places.get(new_tag)?.index is some(index) {
    // This step keeps an importer's proof short, which test/importer.sh explains and checks.
    prove @by_row[row].find(new_tag) == index

    undone = @by_row[row].split_off(index + 1)
    for done, tag in undone {
      // This step keeps an importer's proof short, which test/importer.sh explains and checks.
      invariant every other: Text {
        @places.get(other)
          == if undone[..done].has(other) { none } else { (old @places).get(other) }
      }

      @places.swap_remove(tag)
    }
  } else {
    @places[new_tag] = Place { row, index: @by_row[row].size }
    @by_row[row].push(new_tag)
  }
}
