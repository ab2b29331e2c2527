import ./helpers { follow_hint, game_at }

fn ages_that_get_to(spot: Spot, on_stool: Bool = false) -> List<Age> {
  Age.all.filter(age => {
    var game = game_at(age)
    if on_stool {
      game.climb_stool() catch _ { panic("the stool starts on the rug") }
    }

    game.obstacle(spot) is none
  })
}

test "who can reach what" {
  expect ages_that_get_to(:windowsill) == [:child, :teenager, :adult]
  expect ages_that_get_to(:windowsill, on_stool: true) == Age.all
  expect ages_that_get_to(:shelf) == [:teenager, :adult]
  expect ages_that_get_to(:shelf, on_stool: true) == [:child, :teenager, :adult]
  expect ages_that_get_to(:wardrobe).is_empty()
  expect ages_that_get_to(:wardrobe, on_stool: true) == [:teenager, :adult]
}

test "who can squeeze in where" {
  expect ages_that_get_to(:behind_wardrobe) == [:toddler]
  expect ages_that_get_to(:under_bed) == [:toddler, :child]
}

test "who can lift what" {
  var game = Game.new()
  expect game.pick_up(:stool) fails :too_heavy(:stool)
  game.visit(:teenager)
  game.pick_up(:stool)
  expect game.pick_up(:trunk) fails :too_heavy(:trunk)
  game.visit(:adult)
  game.pick_up(:trunk)
}

test "what's already in my arms counts against what I can lift" {
  var game = Game.new()
  game.pick_up(:blue_book)
  game.climb_stool()
  expect game.pick_up(:fox) fails :hands_full(:fox)
  game.put(:blue_book, :bed)
  game.pick_up(:fox)
}

test "a hidden thing that I can't get to isn't given away" {
  var game = game_at(:child)
  expect game.pick_up(:key) fails :not_here
  expect game.pick_up(:reader) fails :blocked(:shelf, :too_high)
}

test "the post box takes flat things, and gives them back to whoever has the key" {
  var game = Game.new()
  game.put(:letter, :post_box)
  expect game.pick_up(:letter) fails :not_here
  expect game.put(:key, :post_box) fails :blocked(:post_box, :locked)
  expect game.put(:key, :keyhole) fails :blocked(:keyhole, :unnoticed)
  game.put(:key, :under_bed)
  game.visit(:child)
  game.put(:key, :keyhole)
  expect game.put(:key, :post_box) fails :no_room(:key, :post_box)
  game.visit(:adult)
  game.pick_up(:letter)
}

test "the last page can't be had until the board is both known and uncovered" {
  var unaware = game_at(:adult)
  unaware.put(:trunk, :rug)
  expect unaware.pick_up(:last_page) fails :not_here
  expect unaware.study(:last_page) fails :not_here

  var game = Game.new()
  while not game.notices(:under_board) and follow_hint(edit game) {}
  expect game.pick_up(:last_page) fails :not_here
  expect game.put(:postcard, :under_board) fails :blocked(:under_board, :covered)
  game.put(:trunk, :rug)
  game.pick_up(:last_page)
}

test "moving the stool means getting off it" {
  var game = game_at(:child)
  game.climb_stool()
  expect game.put(:stool, :shelf) fails :blocked(:shelf, :too_high)
  game.put(:stool, :bed)
  expect game.stance == :on_floor
  expect game.climb_stool() fails :stool_not_on_rug
}

test "I stay in a nook until I need something outside it" {
  var game = Game.new()
  game.squeeze_into(:behind_wardrobe)
  game.pick_up(:key)
  expect game.stance == :inside(:behind_wardrobe)
  game.put(:key, :rug)
  expect game.stance == :on_floor
}
