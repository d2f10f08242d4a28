// README.md takes a newcomer through a job. This does what it says, and checks what it quotes.
import test_tabs { css, open_tab }
import ./page_helpers { column, row, three_lists, warnings }

const readme: Str = embed "../../README.md"

test "the README's first job goes as it's shown" with test_tabs {
  quoted = readme.lines().filter_map(line => line.trim().strip_prefix("> ")).map(it => "{it}")
  [warning, change, verdict, first_anchor, second_anchor] = quoted else panic("it has five quotes")

  tab = open_tab("/")
  expect tab.value("Site") == "Quarry Lane" and warnings(tab) == [warning]
  tab.click("Show P2")
  tab.click("Move to the nearest clear spot")
  expect tab.texts(css(".last-move li")).has(change) and tab.is_visible(verdict)

  staked = row(tab, "staking", 3)
  expect readme.contains("P2 is now at {staked[2]} east and {staked[3]} north")
  expect staked[8] == "{first_anchor} {second_anchor}"

  owners = column(tab, "permissions", 1)
  expect readme.contains("five owners to ask: {owners[..4].join(", ")} and {owners[4..].join("")}.")

  [poles, phase_wire, _, _, _, anchors, cable, _] =
    column(tab, "materials", 2) else panic("there are eight materials")
  expect readme.contains(
    "{poles} poles, {phase_wire} of phase wire, {anchors} anchors and {cable} of guy cable."
  )
  expect three_lists(tab)[0].contains(first_anchor)
}
