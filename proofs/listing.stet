// Why the lists of figures add up to the total: between them, they have each place once.

part of figures

proof fn lists_add_up(figures: Figures, mapped: [Figure], unmapped: [Unmapped]) {
  held = figures.tally

  require figures.has_mapped(mapped), figures.has_unmapped(unmapped)

  claim held.sum()
    == sum_over(mapped, figure => figure.value.exact())
      .add(sum_over(unmapped, item => item.value.exact()))
      .add(held.at(:rounding))

  (first, second) = (mapped.map(figure => figure.place()), unmapped.map(item => item.place()))
  places = first + second + [Place.rounding]
  sums.paired(mapped, first, figure => figure.value.exact(), place => held.at(place))
  sums.paired(unmapped, second, item => item.value.exact(), place => held.at(place))
  sums.joined(first, second, place => held.at(place))
  prove sums.is_distinct(first)
  prove sums.is_distinct(second)
  prove sums.is_distinct(first + second)
  sums.same_items(held.amounts.keys(), places, place => held.at(place))
}
