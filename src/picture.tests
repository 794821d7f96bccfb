import ./fixtures { fox_sticker, sticker_of }

fn fox_sticker_with(detail: Detail) -> Sticker {
  sticker_of(Feature.all.map(feature => fox_sticker().detail(feature)) + [detail])
}

test "every detail fits, and looks different from the others" {
  feature = each(Feature.all)
  expect Set.of(feature.details().map(detail => draw(fox_sticker_with(detail)))).size == 6
}

test "the six details make one picture" {
  expect draw(fox_sticker()).join("\n") == `
    SSSSSSSSSSSSSSSSSSSSSSSSSSSSSSSSSSS
    S     .-,      .           .      S
    S    ( (            .          .  S
    S     '-'  .            .         S
    S             ___,     =H=        S
    S            /___\*     H         S
    S          /\_____/\    H         S
    S          \ o   o /   .H.        S
    S           '-\./-'__-( = )       S
    S         <##/   \     '-'        S
    S            U---U                S
    S    (\___________________/)      S
    S     \___________________/       S
    S    ~ ~~ ~~~ ~~ ~~~ ~~ ~         S
    S                         No.114  S
    SSSSSSSSSSSSSSSSSSSSSSSSSSSSSSSSSSS
    `
}
