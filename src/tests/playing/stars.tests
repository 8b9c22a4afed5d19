// What each win earns.
import /src/tests/helpers/keyboard { ctrl_r, escape, up }
import /src/tests/helpers/session { screen_after, title_stars, verdict }

test "previews, Tab and refused words cost no stars" {
  expect title_stars(screen_after("car cat dog")) == 0
  screen = screen_after("owl{escape}zzz river red {up}{escape}ru\t owl ", coast: 3)
  expect verdict(screen) == "★★★" and title_stars(screen) == 3
}

test "filling in a channel costs a star, until the coast is restarted" {
  mended = "cow cow ant arm bee "
  expect verdict(screen_after(mended)) == "★★ as a channel was filled in."
  expect title_stars(screen_after(mended + each("", ctrl_r))) == 2
  expect title_stars(screen_after(mended + "{ctrl_r}zzz car cat dog ")) == 3
}

test "a win by filling in earns two stars, and the title keeps the best" {
  screen = screen_after("car cat dog zoo zoo ", size: (64, 16))
  expect verdict(screen) == "★★ as a channel was filled in." and title_stars(screen) == 3
}

test "a win after a hint earns one star, even after a restart" {
  screen = screen_after("!!" + each("", ctrl_r, "owl owl ") + "seal ", coast: 4)
  expect verdict(screen) == "★ as a hint was taken." and title_stars(screen) == 1
}
