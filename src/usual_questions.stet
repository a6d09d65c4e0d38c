// Questions that suit most assembly stations, for a plant that has no checklist yet.
import ./checklist { Phrasing }

pub const usual_questions: List<Phrasing> = [
  Phrasing {
    text: "Is the operator following the standard work sheet?",
    standard: "Watch two full cycles. Every step is done in the order shown.",
  },
  Phrasing {
    text: "Is the operator qualified for this station?",
    standard: "The skills matrix shows them as trained, or a trainer is beside them.",
  },
  Phrasing {
    text: "Have the torque tools been verified this shift?",
    standard: "The check is signed for this shift, and each calibration label is in date.",
  },
  Phrasing {
    text: "Does the error-proofing stop a wrong part?",
    standard: "Try the red test part. The station refuses to go on.",
  },
  Phrasing {
    text: "Are parts labeled, and used oldest first?",
    standard: "Each bin holds only the part on its label, and the oldest bin is in front.",
  },
  Phrasing {
    text: "Are suspect parts tagged and kept apart?",
    standard: "Each is in the red bin with a filled-in tag. None is on the bench.",
  },
  Phrasing {
    text: "Is protective equipment worn as posted?",
    standard: "Gloves, glasses and shoes match the sign, and metal jewelry is covered.",
  },
  Phrasing {
    text: "Is the station clean and in order?",
    standard: "Tools are in their marked places, and there are no loose fasteners.",
  },
]
