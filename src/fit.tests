import ./fixtures { ask, bigger, blue, cup, green, little, mug, smaller }
import ./meanings { PictureSize }
import ./names { Tag }

fn picture(kind: Tag, size: PictureSize, color: Tag = "red") -> Tags {
  Tags { kinds: [kind], colors: [color], size }
}

test "a round can be clear in one language and ambiguous in another" {
  cups = [picture("cup", 50, "blue"), picture("cup", 50, "red"), picture("cup", 50, "green")]
  expect flaws(ask([[blue], [cup]]), cups, 0) == []
  expect flaws(ask([[blue, green], [cup]]), cups, 0) == [:also_fits(2)]
}

test "the one picture that fits has to be the answer" {
  pictures = [picture("ball", 50), picture("cup", 50)]
  expect flaws(ask([[cup]]), pictures, 0) == [:answer_does_not_fit, :also_fits(1)]
}

test "any of a picture's kinds and colors can make it fit" {
  striped_mug = Tags { kinds: ["mug", "cup"], colors: ["white", "blue"], size: 50 }
  expect flaws(ask([[blue], [cup]]), [picture("cup", 50, "blue"), striped_mug], 0)
    == [:also_fits(1)]
}

test "a comparison needs the minimum difference, and exactly that is enough" {
  bigger_cup = ask([[bigger], [cup]])
  expect flaws(bigger_cup, [picture("cup", 60), picture("cup", 40)], 0) == []
  expect flaws(bigger_cup, [picture("cup", 60), picture("cup", each(41, 60, 79))], 0)
    == [:no_clear_comparison, :also_fits(1)]
  expect flaws(ask([[smaller], [cup]]), [picture("cup", 60), picture("cup", 40)], 1) == []
}

test "only the pictures that the other words describe are compared" {
  bigger_cup = ask([[bigger], [cup]])
  expect flaws(bigger_cup, [picture("cup", 60), picture("cup", 20), picture("ball", 99)], 0) == []
  expect flaws(bigger_cup, [picture("cup", 60), picture("ball", 20)], 0) == [:no_clear_comparison]
}

test "a child who takes a word narrowly may compare fewer pictures" {
  pictures = [picture("mug", 90), picture("cup", 60), picture("cup", 20)]
  expect flaws(ask([[bigger], [cup, mug]]), pictures, 0) == [:also_fits(1)]
}

test "a picture just outside a range of sizes is too close to one just inside" {
  little_cup = ask([[little], [cup]])
  expect flaws(little_cup, [picture("cup", 40), picture("cup", each(41, 59))], 0) == [:too_close(1)]
  expect flaws(little_cup, [picture("cup", 40), picture("cup", 60), picture("ball", 41)], 0) == []
}

test "a word may be both a size and a comparison" {
  little_cup = ask([[little, smaller], [cup]])
  expect flaws(little_cup, [picture("cup", 60), picture("cup", 90)], 0) == []
  expect flaws(little_cup, [picture("cup", 10), picture("ball", 10)], 0) == []
  expect flaws(little_cup, [picture("cup", 10), picture("cup", 40)], 0) == [:also_fits(1)]
}

test "a request with no words fits everything" {
  expect flaws(ask([]), [picture("cup", 10), picture("ball", 90)], 0) == [:also_fits(1)]
}
