// The classes that most rose shows have, for a secretary to start from.
import ../share/requirement { Mix, Requirement, ShowStage, StemCount }
import ./state { Title }

pub data UsualClass { title: Title, requirement: Requirement }

pub const usual_classes: List<UsualClass> = [
  usual("Specimen Bloom", 1, :perfect, :matching),
  usual("Three of a Kind", 3, :perfect, :matching),
  usual("Three Distinct Varieties", 3, :perfect, :different),
  usual("Six of a Kind", 6, :perfect, :matching),
  usual("Six Distinct Varieties", 6, :perfect, :different),
  usual("A Pair of Buds", 2, :bud, :matching),
  usual("Fully Open Rose", 1, :full, :matching),
  usual("Three Fully Open Roses", 3, :full, :different),
]

fn usual(title: Title, stems: StemCount, stage: ShowStage, mix: Mix) -> UsualClass {
  UsualClass { title, requirement: Requirement { stems, stage, mix } }
}
