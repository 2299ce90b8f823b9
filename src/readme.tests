// Follows the example in README.md, step by step. If this has to change, so does that.
import test_tabs { css }
import server/scenarios
import ./helpers/accounts { signed_in }
import ./main { play }

test "the example goes from an empty book to a recommendation, and then rechecks it"
    with scenarios, test_tabs {
  play(() => {
    tab = signed_in("admin").open_tab("/")
    tab.click("Tower")
    tab.type("Height limit (mm)", "1800")
    tab.type("Weight limit (kg)", "1000")
    tab.click("Save limits")

    for button in ["Add a kind", "Euro", "Save kind"] { tab.click(button) }
    expect tab.texts(css("tbody tr"))[0].contains("Euro 1,200 × 800 × 144 mm 25 kg")

    tab.click("Cartons")
    tab.click("Record a carton")
    tab.type("Code", "TEA-12")
    tab.type("Name", "Tea")
    tab.type("Length (mm)", "400")
    tab.type("Width (mm)", "300")
    tab.type("Height (mm)", "250")
    tab.type("Weight (kg)", "10")
    tab.click("Save carton")

    tab.click("New pattern")
    tab.type("Pattern name", "Block")
    tab.click(css(".suggestions button", text: "48 cartons"))
    tab.click("Save pattern")
    expect tab.texts(css("figcaption, .figures > *")) == [
      "Every layer 2 rows of 4 crosswise",
      "48 cartons 6 layers of 8",
      "Height 1,644 mm of 1,800 mm",
      "Weight 505 kg of 1,000 kg",
      "Both include the pallet. Another layer would be too tall.",
    ]

    tab.click("Approve Block for TEA-12 on Euro")
    expect tab.texts(css("article .badge")) == ["Recommended"]
    tab.click("Cartons")
    expect tab.texts(css("tbody tr"))[0].contains("Block 6 layers of 8 Euro 48")

    tab.click("Tea")
    tab.click("Correct carton")
    tab.type("Height (mm)", "280")
    expect tab.texts(css(".effects p")) == ["48 → 40 cartons in 5 layers of 8"]

    tab.click("Save correction")
    expect tab.texts(css(".pattern-card .badge")) == ["Needs approving again"]
    expect tab.has_text(css("[role=tabpanel]"), "No pattern is recommended on Euro.")

    tab.click(css("nav [href='/approvals']"))
    expect tab.has_text(css(".story"), "height 250 mm → 280 mm")
    tab.click("Approve Block for TEA-12 on Euro")
    tab.click("Cartons")
    expect tab.texts(css("tbody tr"))[0].contains("Block 5 layers of 8 Euro 40")
  })
}
