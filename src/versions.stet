// The two versions of a questionnaire.

pub table Version | title: Str {
  paper           | "Paper"
  online          | "Online"
}

pub fn Version.other(self) -> Version {
  claim result != self

  if self == :paper { :online } else { :paper }
}

// A value for each version.
pub data Both<T> { paper: T, online: T }

pub fn Both.of(self, version: Version) -> read T {
  if version == :paper { @paper } else { @online }
}
