// Lines that several tests type. Each plan ends with a semicolon, so that more can follow.
import ./calendar { Day }

// Hippo clears her side, and is left cowering in the field.
pub const hippo_bolts = "tell hippo lion; tell hippo elephant thinks lion;"

// These leave Hare beside a giant that holds the rope. The last is for day 5.
pub const hippo_holds = "river; tell hippo elephant thinks you are weak; challenge hippo;"

pub const elephant_holds = "forest; hide elephant; river; tell hippo elephant is weak; forest;"
  + "dismiss elephant; challenge elephant;"

pub const wary_hippo_holds =
  "river; hide hippo; forest; tell elephant hippo is weak; river; challenge hippo;"

// A day that gets all the work done, and leaves Hare at the stump with time to spare.
pub const good_day = "stage rinds; forest; hide elephant; river; tell hippo elephant is weak;"
  + "lead hippo; field; dismiss hippo; river; tell hippo elephant thinks you are weak;"
  + "tell hippo elephant thinks there are melons; wait; challenge hippo; forest;"
  + "challenge elephant; field; tie; pull;"

// The same day, with no walk typed but those to the field.
pub const short_good_day = "stage rinds; hide elephant; tell hippo elephant is weak; lead hippo;"
  + "field; dismiss hippo; tell hippo elephant thinks you are weak;"
  + "tell hippo elephant thinks there are melons; wait; challenge hippo; challenge elephant;"
  + "field; tie; pull;"

const good_knot_day = "stage rinds; forest; hide elephant; river; tell hippo elephant is weak;"
  + "whisper hippo elephant thinks you are weak; forest; dismiss elephant; challenge elephant;"
  + "river; challenge hippo; field; pull; forest; hide elephant; river; lead hippo; field;"
  + "dismiss hippo; river; tell hippo elephant thinks there are melons;"

const good_bird_day = "waterhole; stage rinds; forest; hide elephant; river;"
  + "tell hippo elephant is weak; lead hippo; waterhole; dismiss hippo; river;"
  + "tell hippo elephant thinks you are weak; tell hippo elephant thinks there are melons; wait;"
  + "challenge hippo; forest; challenge elephant; field; hide parrot; tie; pull;"
  + "waterhole;"

const good_open_secret_day = "forest; tell elephant no melons; hide elephant; river;"
  + "tell hippo elephant is weak; tell hippo elephant thinks no melons; whisper elephant melons;"
  + "whisper elephant no lion; wait; tell hippo elephant thinks you think no lion; field;"
  + "tell hippo no lion; river; tell hippo elephant thinks you are weak; challenge hippo; forest;"
  + "challenge elephant; field; tie; pull;"

const good_wary_day = "stage tracks; forest; hide elephant; river; tell hippo elephant is weak;"
  + "tell hippo there is a lion; field; tell elephant the lion is gone; river; hide hippo; forest;"
  + "tell elephant hippo is weak; lead elephant; field; dismiss elephant;"
  + "tell hippo the lion is gone; river; challenge hippo; forest; challenge elephant; field; tie;"
  + "pull;"

// A way to get all the work done on that day.
pub table good_plan(day: Day) -> Str {
  :tug_of_war  => good_day
  :knot        => good_knot_day
  :bird        => good_bird_day
  :open_secret => good_open_secret_day
  :wary_hippo  => good_wary_day
}
