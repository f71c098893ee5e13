// What the applicant is asked.
import server/scenarios
import ./commands { application, job_entry, output_for, with_tool }

test "each gap in a job that could count is asked about, in order" with scenarios {
  with_tool(() => {
    posting = """
      \{"title": "Accountant", "as_of": "2026-12-31",
        "experience": \{"months": 60, "duties": ["accounting"]}}
      """

    ben = application("Ben", [
      job_entry("Clerk", "2019", "2021", duties: ["accounting"]),
      job_entry("Bookkeeper", "2024-06", "2022-01", duties: ["accounting"]),
      `{"title": "Assistant", "start": "2025-01", "end": "2025-12"}`,
      `{"title": "Baker", "duties": ["baking"]}`,
    ])

    expect output_for(posting, ben) == """
      Ben, for Accountant: needs clarification
        Experience in accounting: needs clarification, 12.06 of 60 months, 47.94 missing
          12.06 months from job 1, Clerk
        Ask about job 1, Clerk: When exactly did it start?
        Ask about job 1, Clerk: When exactly did it end, or is it still held?
        Ask about job 2, Bookkeeper: It ends before it starts. What are the right dates?
        Ask about job 3, Assistant: How many hours a week was it?
        Ask about job 3, Assistant: What were its duties?
      """
  })
}

test "of the degrees that may be pending, only one that a route lacks is asked about"
    with scenarios {
  with_tool(() => {
    posting = """
      \{"title": "Controller", "as_of": "2026-12-31", "education": \{"level": "bachelor"},
        "experience": \{"months": 60}, "degree_for_experience": [
          \{"degree": \{"level": "master", "subjects": ["accounting"]}, "months": 12}
        ]}
      """

    four_years = [job_entry("Analyst", "2023-01", "present")]
    dee = application("Dee", four_years, [
      `{"level": "bachelor", "subject": "art", "awarded": "2020-05-15"}`,
      `{"level": "bachelor", "subject": "law", "awarded": "2027-05-15"}`,
      `{"level": "bachelor", "subject": "law"}`,
      `{"level": "master", "subject": "accounting", "awarded": "2027-05-15"}`,
      `{"level": "master", "subject": "accounting"}`,
    ])

    expect output_for(posting, dee) == """
      Dee, for Controller: needs clarification
        Closest of 2 routes: a degree in place of 12 months of work
        Degrees: needs clarification
          For education, at least a bachelor's degree: degree 1, a bachelor's degree in art
          For experience, at least a master's degree in accounting: degree 5, a master's degree in accounting
        Experience: met, 48 of 48 months
          48 months from job 1, Analyst
        Ask about degree 5, a master's degree in accounting: When was it awarded?
      """

    eve = application("Eve", four_years, [
      `{"level": "bachelor", "subject": "law", "awarded": "2027-05-15"}`,
      `{"level": "bachelor"}`,
      `{"level": "master", "subject": "accounting", "awarded": "2020-05-15"}`,
    ])

    expect output_for(posting, eve) == """
      Eve, for Controller: needs clarification
        Closest of 2 routes: a degree in place of 12 months of work
        Degrees: needs clarification
          For education, at least a bachelor's degree: degree 2, a bachelor's degree
          For experience, at least a master's degree in accounting: degree 3, a master's degree in accounting
        Experience: met, 48 of 48 months
          48 months from job 1, Analyst
        Ask about degree 2, a bachelor's degree: When was it awarded?
      """
  })
}
