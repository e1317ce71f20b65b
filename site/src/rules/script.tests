import ./examples { hours, school_job }

test "conditions name questions by their numbers in the script, and not in the bank" {
  expect write(examples.small_bank(), [school_job, hours]) == """
    A question that was skipped passes no condition.

    Q1. AGE (lead-in)
    ASK ALL
    AGE?
      ___ years (0 to 99)

    Q2. JOB (lead-in)
    ASK IF Q1 is 16 years or more
    JOB?
      [ ] Yes
      [ ] No

    Q3. HOURS
    ASK IF Q2 is Yes
    HOURS?
      ___ hours (0 to 80)

    Q4. SCHOOL (lead-in)
    ASK IF Q1 is 5 to 15 years
    SCHOOL?
      [ ] Yes
      [ ] No

    Q5. SCHOOL_JOB
    ASK IF Q2 is Yes
    AND IF Q4 is Yes
    NOBODY COULD REACH THIS. AGE would have to be “16 years or more” (for JOB) and “5 to 15 years” (for SCHOOL).
    SCHOOL_JOB?
      [ ] Yes
      [ ] No

    """
}
