import ./playing { reply }

test "the narrator tells what was open before what was secret, in one sentence for each animal" {
  expect reply("stage rinds; forest; hide elephant; river; lead hippo; field") == """
    Hare hopped back to his field.
    Hippo and Elephant (from hiding) saw wet melon rinds, stuck with thorns from Hare's field. Now Hippo thought there were melons under the thorns. Now Elephant thought there were melons under the thorns, and that Hippo thought so too.
    [8:00, in the field. 30 moves until sunset.]
    """
}

test "a sign that's news to nobody isn't described again" {
  expect not reply("stage tracks; forest; lead elephant; field; forest; field")
    .contains("paw prints")
}
