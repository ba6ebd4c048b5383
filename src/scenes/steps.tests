// The commands that generated scenes draw from. A scene may put a client's name in TWIN's place.
pub type Step = offer | worse_offer | publish | withdraw | request | unsubscribe | bad_line

pub table line_for(step: Step) -> Str {
  :offer       => "offer TWIN-out history=2"
  :worse_offer => "offer TWIN-out history=1"
  :publish     => "publish TWIN-out 900"
  :withdraw    => "withdraw TWIN-out"
  :request     => "request TWIN-in"
  :unsubscribe => "unsubscribe TWIN-in"
  :bad_line    => "offer TWIN-out speed=1"
}
