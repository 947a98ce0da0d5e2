// A plan is only noted when its grower changes or confirms something. So if her classes change
// twice meanwhile, she may have made moves that her record lacks, and has to check her vases.

// `class_ids` are the classes whose vases she hasn't checked since then.
pub data Doubts { must_check_all: Bool = false, class_ids: List<Text> = [] }

// She has checked the vases on her cards. A closed class has no card, so its vase stays in doubt.
pub fn Doubts.after_checking(self, checked: [Text]) -> Doubts {
  Doubts { must_check_all: false, class_ids: @class_ids.filter(id => not checked.has(id)) }
}
