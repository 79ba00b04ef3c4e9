import ./viewer { Color, Hue }

table hue_of(dye: Dye) -> Hue {
  :cotton          => :cream
  :indigo          => :night
  :dusk or :haze   => :blue
  :ochre           => :ochre
  :lamp            => :glow
  :green or :shoot => :green
  :rose or :blush  => :rose
}

test "in every colorway, each dye looks like its name and unlike the other dyes" {
  (colorway, dye) = (each(Colorway.all), each(Dye.all))
  expect Color(colorway.color(dye)).hue() == hue_of(dye)
  expect Dye.all.count(other => colorway.color(other) == colorway.color(dye)) == 1
}
