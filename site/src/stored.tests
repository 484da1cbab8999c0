// What people already have in their browsers and links. Each text here was written by an earlier
// version of the page, and has to open as the same experiment and be written the same again.
import test_tabs { css, open_blank_tab, open_tab }
import ./driving { chosen_scene, copied_link, figures, listed, open_entry, pause_at_start }

with test_tabs

// Toothpick and a rival, with two walls that meet. The wall drawn between those has been erased.
const link =
  "/#iDYEyzjFb4GnIcGV2Lrvi_AQwPCmogM0VqdmY6cBAIKtQjFDgout-LIAAAACBIKtQjFDgout-LIAGB4BYKICYQq4FYKL"
    + "rfiyAAGCi634sgAAgout-LIAIIKLrfiyAAAAGqCGAaIEYQq4Fadm1qyCi634sjMKgout-LIkCgEBgout-LIzGB6Ci634"
    + "sjMKAQA.fb40cfa6"

const stored_table =
  "grF7cOuINgTLOMVvgachwZXYuu-L8BDA8KaiAzRWp2ZjpwEAgq1CMUOCi634sgAAAAIEgq1CMUOCi634sgAYHgFgogJhCr"
    + "gVgout-LIAAYKLrfiyAACCi634sgAggout-LIAAAAaoIYBogRhCrgVp2bWrIKLrfiyMwqCi634siQKAQGCi634sjMYHo"
    + "KLrfiyMwoBAMAgwg.3d41d923"

const stored_entry =
  "g98wdmvJ5kFhAYL0CbF7UAECBAQFChAMCBAYFBQkLByINgTLOMVvgachwZXYuu-L8BDA8KaiAzRWp2ZjpwEAgq1CMUOCi6"
    + "34sgAAAAIEgq1CMUOCi634sgAYHgFgogJhCrgVgout-LIAAYKLrfiyAACCi634sgAggout-LIAAAAaoIYBogRhCrgVp2"
    + "bWrIKLrfiyMwqCi634siQKAQGCi634sjMYHoKLrfiyMwoBAA.27f162a2"

const shown: List<Text> = ["16", "250", "99,750", "1 mirror"]

test "an earlier link opens, and is copied as the same link" {
  tab = open_tab(link)
  expect figures(tab) == shown and copied_link(tab) == link
}

test "an earlier entry is listed, and opens" {
  tab = open_tab("/")
  tab.store(:unsent, "notebook/x", stored_entry)
  tab.reload()
  expect listed(tab) == ["a 16 250"]
  open_entry(tab, "a")
  expect figures(tab) == shown and copied_link(tab) == link
}

test "an earlier stored table comes back as a change of Toothpick, and is stored the same" {
  tab = open_blank_tab()
  tab.store(:local, "table", stored_table)
  tab.visit("/")
  expect figures(tab) == shown and chosen_scene(tab) == "Toothpick"

  pause_at_start(tab, "Star")
  expect tab.stored(:local, "table") is none
  tab.click("Undo")
  expect tab.stored(:local, "table") == stored_table
}
