import ./embosser { Length }
import ./sketches { painting, plain_embosser, show, sketch }

fn widened(rows: Str, min_width: Length = 3, important: Str = "") -> Text {
  picture = sketch(rows, important)
  embosser = plain_embosser(min_width)
  show(picture, hold_essentials(Job { picture, embosser }))
}

test "a region that's wide enough is held as it was drawn" {
  expect widened("bRRRb bRRRR bRRRR bbRRR") == ".RRR. .RRRR .RRRR ..RRR"
}

test "a thin line is widened on both sides" {
  expect widened("bbRbb bbRbb bbRbb bbRbb") == ".RRR. .RRR. .RRR. .RRR."
}

test "widening spares the more important neighbor" {
  expect widened("bbRgg bbRgg bbRgg", important: "b") == "..RRR ..RRR ..RRR"
  expect widened("bbRgg bbRgg bbRgg", important: "g") == "RRR.. RRR.. RRR.."
}

test "a slanted line spares an essential neighbor, or the more important of two" {
  rows = "bbbbbbbbbbbb ".repeat(2)
    + "bbbbbbbbbbbb RRRbbbbbbbbb gggRRRbbbbbb ggggggRRRbbb gggggggggRRR "
    + "gggggggggggg ".repeat(6)
  (sail, sky, important) = each(("B", "g", "g"), ("B", "G", "B"))
  held = widened(rows.replace("b", sail).replace("g", sky), important: important)
  expect held.count(sail) == rows.count("b")
}

test "every piece of a region is widened, even in a corner" {
  expect widened("Rbbbbbb bbbbbbb bbbbbbR") == "RRR.RRR RRR.RRR RRR.RRR"
}

test "essential lines side by side push each other apart" {
  expect widened("bbRGYbb bbRGYbb", 2) == ".RRGGYY .RRGGYY"
}

test "an essential face gives way to its essential eye" {
  expect widened("YYYYYYY YYYYYYY YYYYYYY YYYBYYY YYYYYYY YYYYYYY", 2)
    == "YYYYYYY YYYYYYY YYBBYYY YYBBYYY YYYYYYY YYYYYYY"
}

test "a mouth doesn't swerve around the one thin cell of a face" {
  expect widened("YYYYYYY YYYYYYY YYYYYYY YYRYRYY YYYRYYY YYYYYYY YYYYYYY YYYYYYY", 2)
    == "YYYYYYY YYYYYYY YYYYYYY YYRRRYY YYRRRYY YYYYYYY YYYYYYY YYYYYYY"
}

test "two regions that each reach deep into the other are both widened" {
  rows = "RRRRRRRRRR ".repeat(2)
    + "RRRGRRRRRR ".repeat(6)
    + "GGGGGGGRGG ".repeat(6)
    + "GGGGGGGGGG ".repeat(2)
  expect widened(rows, 2).words().list()[2..14].join(" ")
    == ("RRGGRRRRRR ".repeat(6) + "GGGGGGRRGG ".repeat(6)).trim()
}

test "a region that's crowded out goes first in the next attempt" {
  expect widened("bbRbbG bbbbbb bbbbbb") == "RRRGGG RRRGGG RRRGGG"
}

test "regions that can't both be centered are packed side by side" {
  expect widened("bbRbbb bbbbbb bbbbbb bbbbbb bbbGbb") == "RRR... RRR... RRRGGG ...GGG ...GGG"
}

test "a picture that's too crowded to spare the neighbors is still kept" {
  picture = painting(
    [('G', "green", 9), ('R', "red", 1), ('Y', "yellow", 3), ('b', "blue", 1)],
    "bbGbRRRRRRRRbYYbbbbbbbb bbbGRRRRRRRRbYYbbbbbbbb bbbbRRRRRRRRbbbbbbbbbbb "
      + "bbbbRRRRRRRGGbbbbbbbbbb ".repeat(2)
      + "bbbbRRRbbRRGGbbbbbbbbbb",
  )
  embosser = plain_embosser(5)
  expect show(picture, hold_essentials(Job { picture, embosser })).contains(each("G", "R", "Y"))
}

test "it fails if there's no room for both" {
  expect widened("RbbbG bbbbb bbbbb") fails NoRoom { .. }
}

test "a gap that essential regions don't need doesn't crowd them out" {
  picture = sketch("bbbbbGGGGGL bbbbnGGGGGL bbbbnGGGGGL bbbLnGYGGGL", important: "LY")
  embosser = plain_embosser(3, gap: 2, textures: 2)
  expect show(picture, hold_essentials(Job { picture, embosser, textures: [0, 1, 0, 1, 0] }))
    == "..YYYGGGLLL ".repeat(3) + ".....GGGLLL"
}
