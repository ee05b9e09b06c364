// Why an Audience counts each customer whose habit spans several apps, once.
part of audience

proof fn all_is_said(
  uses: [Frozen<Use>],
  across_apps: Map<Text, Outlook>,
  carried: Outlook,
  today: DayNumber,
) {
  require are_across_apps(across_apps, uses)
  require every question: Question {
    carried.says(question, today) == any _, seen in across_apps { seen.says(question, today) }
  }

  claim every question: Question {
    carried.says(question, today)
      == any use in uses { across_apps_say(use.customer, uses, question, today) }
  }
}

proof fn same_count(distinct: [Text], names: [Text]) {
  require distinct.all_distinct(name => name),
    every name: Text { distinct.has(name) == names.has(name) }
  claim distinct.size == SpecSet.of(names).size()

  same_members_sorted(distinct.sorted(), SpecSet.of(names).keys().sorted(), (x, y) => x < y)
}

proof fn keeps_customer(name: Str, kept: Set<Str>, uses: [Frozen<Use>]) {
  require kept.has(name)
  claim identical(
    for_customer(name, uses.filter(use => kept.has(use.customer))),
    for_customer(name, uses),
  )

  if uses.size > 0 { keeps_customer(name, kept, uses[..uses.size - 1]) }
}
