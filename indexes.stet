// Building the two indexes that a crosswalk keeps beside its rows.

part of crosswalk

fn sources_by_target_in(rows: Map<Text, Row>) -> Map<Text, List<Text>> {
  claim are_sources_by_target(rows, result)

  var sources = Map<Text, List<Text>>()
  for source, row in rows {
    invariant every each: Text {
      every target: Text {
        is_listed(sources, each, target) == (has_share(rows, each, target) and not _rest.has(each))
      }
    }

    list_source(source, row, edit sources)
  }

  sources
}

fn list_source(source: Text, row: Row, edit sources: Map<Text, List<Text>>) {
  proved require every _, listed in sources { listed.size > 0 }
  claim every _, listed in sources { listed.size > 0 }
  claim every each: Text {
    every target: Text {
      is_listed(sources, each, target)
        == (is_listed(old sources, each, target) or (each == source and row.has(:category(target))))
    }
  }

  for place, _ in row.shares {
    invariant every _, listed in sources { listed.size > 0 }
    invariant every each: Text {
      every target: Text {
        is_done = each == source and row.has(:category(target)) and not _rest.has(:category(target))
        is_listed(sources, each, target) == (is_listed(old sources, each, target) or is_done)
      }
    }

    if place is :category(target) { sources.get_or_insert(target, []).push(source) }
  }
}

fn sources_with_zero_share(rows: Map<Text, Row>) -> Set<Text> {
  claim every source, row in rows { result.has(source) == has_zero_share(row) }

  var sources = Set<Text>()
  for source, row in rows {
    invariant every each, done in rows {
      sources.has(each) == (not _rest.has(each) and has_zero_share(done))
    }

    if row.shares.any((_, share) => share.value.is_zero()) { sources.add(source) }
  }

  sources
}
