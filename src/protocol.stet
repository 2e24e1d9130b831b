// Turns a request's datagram into its reply's. Each is one JSON object.
import json { Json }
import ./advice
import ./dose { Dose, Prediction, Step, WaterVolume }
import ./farm { Farm }
import ./plans { Plan }
import ./rules
import ./tank { BadReading, Reading, Tank }
import ./units { Name, Strength, Volume }

// The controller chooses it, and the reply repeats it.
type RequestId = Int where it >= 0

// What has to be readable for a datagram to be answered at all. Only a reply has `advice`.
data Envelope is Json { id: RequestId, advice: Text? }

data Request {
  id: RequestId,
  tank: Name,
  stage: Name,
  volume_l: Volume?,
  mg_per_l: Map<Name, Strength>?,
  fill_to_l: Volume?,
  empty: Bool?,
}

Request is Json { null_is_none = false }

type Reply = dose(DoseReply) | drain(DrainReply) | refused(Refusal)
Reply is Json { tag = :member("advice") }

data DoseReply {
  id: RequestId,
  water_l: WaterVolume,
  steps: List<Step>,
  predicted: Prediction,
  on_target: Bool,
}

data DrainReply { id: RequestId, drain_l: Volume, down_to_l: Volume }
data Refusal { id: RequestId, error: ErrorCode, detail: Text? = none }

type ErrorCode =
  | bad_request
  | unknown_tank
  | unknown_stage
  | unknown_nutrient
  | missing_nutrient
  | bad_level

// Returns none for a datagram that has no readable id, or is itself a reply.
pub fn answer(farm: Farm, datagram: [u8]) -> Text? {
  claim if result is some(text) { is_answer(text, farm, datagram) }
  claim if is_request(datagram) { result is not none }

  request = json.decode_strict<Request>(datagram) catch e {
    id = try id_to_refuse(datagram)
    return json.encode(Reply.refused(Refusal {
      id,
      error: :bad_request,
      detail: "{e.path}: {e.reason}",
    }))
  }

  json.encode(reply_to(farm, request))
}

// If replies were answered, one forged datagram could set two servers refusing each other forever.
fn id_to_refuse(datagram: [u8]) -> RequestId? {
  claim if result is some(id) { has_id(datagram, id) }

  // `decode_strict` skips a byte-order mark by itself.
  unmarked = datagram.strip_prefix("\u{feff}") else datagram
  envelope = try json.try_decode<Envelope>(try unmarked.utf8())
  if envelope.advice is none { envelope.id } else { none }
}

// A tank is either measured, or empty and given a level. This says why a request is neither.
fn Request.flaw(self) -> Text? {
  claim (result is none) == is_complete(self)

  match @empty {
    none if @volume_l is none => "volume_l: is needed"
    none if @mg_per_l is none => "mg_per_l: is needed"
    some(false) => "empty: can only be true"
    some(true) if @volume_l is not none => "volume_l: isn't allowed for an empty tank"
    some(true) if @mg_per_l is not none => "mg_per_l: isn't allowed for an empty tank"
    some(true) if @fill_to_l is none => "fill_to_l: is needed for an empty tank"
    else => none
  }
}

fn reply_to(farm: Farm, request: Request) -> Reply {
  claim is_reply_to(result, farm, request)

  Request { id, tank, stage, volume_l, mg_per_l, fill_to_l, .. } = request
  if request.flaw() is some(detail) { return :refused(Refusal { id, error: :bad_request, detail }) }

  reading = Reading {
    tank,
    stage,
    volume_l: volume_l else 0,
    mg_per_l: mg_per_l else Map(),
    fill_to_l,
  }

  found = Tank(farm, reading) catch e { return :refused(refusal(id, e)) }

  advice_reply(farm, id, found)
}

fn advice_reply(farm: Farm, id: RequestId, tank: Tank) -> Reply {
  claim is_advice_for(result, farm, id, tank)

  match advice.advise(farm, tank) {
    :dose(Plan { dose, predicted }) => {
      on_target = tank.is_on_target(predicted.mg_per_l)
      :dose(DoseReply { id, water_l: dose.water_l, steps: dose.steps, predicted, on_target })
    }
    :drain(down_to_l) => :drain(DrainReply { id, drain_l: tank.volume_l - down_to_l, down_to_l })
  }
}

fn refusal(id: RequestId, problem: BadReading) -> Refusal {
  match problem {
    :unknown_tank => Refusal { id, error: :unknown_tank }
    :unknown_stage => Refusal { id, error: :unknown_stage }
    :unknown_nutrient(name) => Refusal { id, error: :unknown_nutrient, detail: name }
    :missing_nutrient(name) => Refusal { id, error: :missing_nutrient, detail: name }
    :bad_level => Refusal { id, error: :bad_level }
  }
}

spec fn says(datagram: [u8], request: Request) -> Bool {
  is_utf8(json.unmarked(datagram)) and json.means_strictly(json.unmarked(datagram), request)
}

spec fn has_id(datagram: [u8], id: RequestId) -> Bool {
  json.means(json.unmarked(datagram), Envelope { id, advice: none })
}

pub spec fn is_request(datagram: [u8]) -> Bool {
  any request: Request { says(datagram, request) }
}

// Whether `text` is the JSON of a right reply to the request in `datagram`, or if there's none, of
// a refusal with the datagram's id.
pub spec fn is_answer(text: [u8], farm: Farm, datagram: [u8]) -> Bool {
  any reply: Reply {
    json.spells(text, reply)
      and if is_request(datagram) {
        any request: Request {
          says(datagram, request) and is_reply_to(reply, farm, request)
        }
      } else {
        reply is :refused(Refusal { id, error: :bad_request, .. }) and has_id(datagram, id)
      }
  }
}

spec fn is_complete(request: Request) -> Bool {
  if request.empty is some(is_empty) {
    is_empty
      and request.fill_to_l is not none
      and request.volume_l is none
      and request.mg_per_l is none
  } else {
    request.volume_l is not none and request.mg_per_l is not none
  }
}

spec fn is_reply_to(reply: Reply, farm: Farm, request: Request) -> Bool {
  reading = Reading {
    tank: request.tank,
    stage: request.stage,
    volume_l: request.volume_l else 0,
    mg_per_l: request.mg_per_l else Map(),
    fill_to_l: request.fill_to_l,
  }

  if not is_complete(request) {
    reply is :refused(Refusal { id, error: :bad_request, .. }) and id == request.id
  } else if reply is :refused(refused) {
    refused.id == request.id and is_true_of(refused, farm, reading)
  } else {
    any tank: Tank {
      rules.is_reported(tank, farm, reading) and is_advice_for(reply, farm, request.id, tank)
    }
  }
}

spec fn is_true_of(refused: Refusal, farm: Farm, reading: Reading) -> Bool {
  match refused.error {
    :bad_request => false
    :unknown_tank => rules.is_wrong_with(:unknown_tank, farm, reading)
    :unknown_stage => rules.is_wrong_with(:unknown_stage, farm, reading)
    :unknown_nutrient => any name: Name {
      refused.detail == name and rules.is_wrong_with(:unknown_nutrient(name), farm, reading)
    }
    :missing_nutrient => any name: Name {
      refused.detail == name and rules.is_wrong_with(:missing_nutrient(name), farm, reading)
    }
    :bad_level => rules.is_wrong_with(:bad_level, farm, reading)
  }
}

spec fn is_advice_for(reply: Reply, farm: Farm, id: RequestId, tank: Tank) -> Bool {
  match reply {
    :dose(sent) => sent.id == id
      and sent.on_target == rules.is_on_target(tank, sent.predicted.mg_per_l)
      and rules.is_good_advice(farm, tank, :dose(Plan {
        dose: Dose { water_l: sent.water_l, steps: sent.steps },
        predicted: sent.predicted,
      }))
    :drain(sent) => sent.id == id
      and sent.drain_l == tank.volume_l - sent.down_to_l
      and rules.is_good_advice(farm, tank, :drain(sent.down_to_l))
    :refused(_) => false
  }
}
