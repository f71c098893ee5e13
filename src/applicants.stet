// An application, as the applicant gave it.
import json { Json }
import ./degrees { Degree }
import ./jobs { Job }
import ./licenses { License }

pub data Applicant {
  name: Text,
  jobs: List<Job> = [],
  degrees: List<Degree> = [],
  licenses: List<License> = [],
}

pub Applicant is Json
