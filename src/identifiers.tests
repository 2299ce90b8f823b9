import calls { Edit }
import test_tabs { css }
import server/scenarios
import ./cartons { CartonDetails }
import ./helpers/warehouse { open_warehouse, tea }
import ./main { play }

fn coded(code: Str) -> CartonDetails { CartonDetails { ..tea(), code } }

test "a pasted code can't make a twin of a carton" with scenarios {
  play(() => {
    ann = open_warehouse(tea()).ann
    expect ann.send(Server.cartons.add(coded("TEA-12\u{200B}"))) fails e and e.kind is :invalid
    expect ann.send(Server.cartons.list()).size == 1
  })
}

test "a code with a hidden character is refused at its field, in both forms"
    with scenarios, test_tabs {
  play(() => {
    house = open_warehouse(tea())
    other_id = house.ann.send(Server.cartons.add(coded("OTHER")))
    tab = house.ann.open_tab(each("/cartons/new", "/cartons/{other_id}/correct"))
    for field in ["Name", "Length (mm)", "Width (mm)", "Height (mm)", "Weight (kg)"] {
      tab.type(field, "100")
    }

    for code in ["TEA-12\u{200B}", "TEA\u{AD}-12", "TEA\u{1}-12", "TEA\u{A0}12", "NEW-1\u{200E}"] {
      tab.type("Code", code)
      tab.click(css("form .primary"))
      expect tab.texts(css(".field-error"))
        == ["This code has a hidden character. Type it by hand."]
      expect tab.attribute("Code", "aria-invalid") == "true"
      expect house.ann.send(Server.cartons.list()).map(it => copy it.carton.details)
        == [tea(), coded("OTHER")]
    }

    tab.type("Code", "NEW-1")
    tab.click(css("form .primary"))
    expect tab.is_visible("NEW-1 · 100 × 100 × 100 mm · 100 kg")
  })
}

test "a code may have spaces and any script's letters, and a tab after it is ignored"
    with scenarios {
  play(() => {
    house = open_warehouse(tea())
    for code in ["TEA 12", "TÉ-12", "茶-12", "NEW-1\t"] {
      expect house.ann.send(Server.cartons.add(coded(code))) succeeds
    }

    expect house.ann.send(Server.cartons.add(coded("tea-12\t"))) fails e
      and e.message == "“Tea” already has that code."
    change = Edit.of(tea(), coded("ЧАЙ 12\t"))
    expect house.ann.send(Server.cartons.correct(house.carton_id, change)) succeeds
  })
}

// These three lists are from the Unicode standard, and share nothing with the code.
fn is_control(point: Int) -> Bool { point is 0..=0x1F | 0x7F..=0x9F }

fn is_white_space(point: Int) -> Bool {
  point is 0x9..=0xD | 0x20 | 0x85 | 0xA0 | 0x1680 | 0x2000..=0x200A
    or point is 0x2028 | 0x2029 | 0x202F | 0x205F | 0x3000
}

fn is_ignorable(point: Int) -> Bool {
  point is 0xAD | 0x34F | 0x61C | 0x115F | 0x1160 | 0x17B4 | 0x17B5 | 0x180B..=0x180F
    or point is 0x200B..=0x200F | 0x202A..=0x202E | 0x2060..=0x206F | 0x3164
    or point is 0xFE00..=0xFE0F | 0xFEFF | 0xFFA0 | 0xFFF0..=0xFFF8
    or point is 0x1BCA0..=0x1BCA3 | 0x1D173..=0x1D17A | 0xE0000..=0xE0FFF
}

test "of every character there is, just the hidden ones are refused, unless they're ignored" {
  set_time_limit(2m)
  plane = each(0..=16)
  for point in plane * 0x10000..(plane + 1) * 0x10000 {
    c = Char.of(point) else continue
    can_be_seen =
      c == ' ' or not (is_control(point) or is_white_space(point) or is_ignorable(point))
    is_ignored = is_white_space(point) or point == 0xFEFF
    expect is_allowed("A{c}1", none) == can_be_seen
    expect is_allowed("{c}A1", none) == (can_be_seen or is_ignored)
    expect is_allowed("A1{c}", "A1") == (can_be_seen or is_ignored)

    // Whatever is let through unseen can't make a twin.
    if is_ignored {
      expect unicode.name_key("{c}A1{c}") == unicode.name_key("A1")
    }
  }
}
