# The question bank. Everything in it is made up, including the timings.
#
# A question begins with its code, the seconds that it takes and its title. Below that:
#   ask:    its wording
#   choose: its choices, each with its odds in the sample. One with no odds is as likely as "(1)"
#   number: or else its highest answer, its unit, and the usual answer in the sample
#   if:     a condition on an earlier question. Someone has to pass all of them
#   also:   more words to find it by
#
# Only if: may come twice. A question can't have both choose: and number:, or repeat a choice.
#
# sample.stet sets the answers that depend on who lives together, or on age.

== Basics

AGE 4s Age
  ask: How old were you on your last birthday?
  number: 99 years, usually 40

HOLDER 7s Householder
  ask: Are you the person who mainly deals with this household’s bills?
  choose: Yes | No
  if: AGE 18..99

PARTNER 6s Lives with a partner
  ask: Are you living with someone here as a couple?
  choose: Yes | No
  if: AGE 16..99
  also: married spouse

BORN 5s Born abroad
  ask: Were you born in another country?
  choose: Yes (16) | No (84)
  also: migration

LANGUAGE 9s Main language
  ask: Is the language that you speak most at home the one that you first learned?
  choose: Yes (45) | No (55)
  if: AGE 5..99
  if: BORN Yes

== Work

ACTIVITY 18s Main activity
  ask: Which of these best describes what you were doing last week?
  choose: Employee | Self-employed | Looking for work | Studying | Retired | At home
  if: AGE 16..99
  also: job employment status

OCCUPATION 48s Occupation
  ask: What is your job called, and what do you mainly do in it?
  choose: Office (30) | Care or teaching (24) | Shop or service (22) | Trade (14) | Driving or factory (10)
  if: ACTIVITY Employee | Self-employed
  also: job industry

HOURS 14s Weekly hours
  ask: How many hours a week do you usually work, leaving out meal breaks?
  number: 80 hours, usually 35
  if: ACTIVITY Employee | Self-employed
  also: job full-time part-time

MOREHOURS 12s Wants more hours
  ask: Would you work longer hours at your present rate of pay, if you had the chance?
  choose: Yes (35) | No (65)
  if: HOURS 0..29
  also: part-time underemployment

CONTRACT 11s Type of contract
  ask: Is your job permanent, or is there some way in which it isn’t?
  choose: Permanent (80) | Fixed term (12) | Casual (8)
  if: ACTIVITY Employee

SHIFTS 10s Shift work
  ask: Do you work evenings, nights or changing shifts in most weeks?
  choose: Yes (24) | No (76)
  if: ACTIVITY Employee
  also: job

STAFF 8s Has staff
  ask: Do you work on your own, or do you have employees?
  choose: On my own (78) | I have employees (22)
  if: ACTIVITY Self-employed
  also: business

SEARCH 32s Job search
  ask: In the last four weeks, what was the main thing that you did to find work?
  choose: Answered adverts (55) | Asked friends (20) | Used an agency (25)
  if: ACTIVITY Looking for work
  also: unemployed

PLACE 12s Place of work
  ask: In a usual week, where do you do your work?
  choose: Always away (58) | Partly at home (27) | Always at home (15)
  if: ACTIVITY Employee | Self-employed
  also: job remote hybrid

DESK 13s Room to work at home
  ask: When you work at home, do you have a room that’s kept for it?
  choose: Yes (40) | No (60)
  if: PLACE Partly at home | Always at home
  also: remote hybrid

ISOLATION 22s Misses colleagues
  ask: Since you work only at home, how often do you miss having colleagues nearby?
  choose: Often (25) | Sometimes (45) | Never (30)
  if: PLACE Always at home
  also: remote lonely

== Commuting

MODE 15s Way of getting to work
  ask: How do you usually travel to work, for the longest part of the journey?
  choose: Car (50) | Bus (15) | Train (13) | Bicycle (9) | On foot (13)
  if: PLACE Always away | Partly at home
  also: commute transport

JOURNEY 11s Journey time
  ask: How many minutes does it usually take you to get to work, door to door?
  number: 120 minutes, usually 28
  if: PLACE Always away | Partly at home
  also: commute travel

DAYS 9s Days at the workplace
  ask: On how many days a week do you travel in to work?
  number: 7 days, usually 3
  if: PLACE Partly at home
  also: commute hybrid

STRAIN 26s Strain of a long journey
  ask: Has the length of your journey made you think about changing your job or your home?
  choose: My job (30) | My home (15) | Neither (55)
  if: JOURNEY 45..120
  also: commute stress

PARKING 14s Parking at work
  ask: Where do you park when you drive to work, and who pays for it?
  choose: Free at work (55) | I pay (25) | On the street (20)
  if: MODE Car
  also: commute car

CARSHARE 10s Shares the drive
  ask: Does anyone else usually ride with you on the way to work?
  choose: Yes (16) | No (84)
  if: MODE Car
  also: commute car

SWITCH 38s Giving up the car
  ask: Which one change would most encourage you to leave the car at home?
  choose: More buses (35) | Lower fares (25) | Safer cycling (15) | Nothing would (25)
  if: MODE Car
  if: JOURNEY 0..30
  also: commute car

TICKET 12s Season ticket
  ask: Do you have a season ticket or a travel pass for your journey to work?
  choose: Yes (55) | No (45)
  if: MODE Bus | Train
  also: commute fares public transport

BUSLANE 11s Bus lanes
  ask: Is there a bus lane along most of your way to work?
  choose: Yes (40) | No (60)
  if: MODE Bus | Bicycle
  also: commute cycling

BIKERACK 10s Bicycle parking
  ask: Is there a safe place to leave a bicycle, at your station or at work?
  choose: Yes (60) | No (40)
  if: MODE Train | Bicycle
  also: commute cycling

# Any two of its three lead-ins can be reached together, but not all three.
BIKEBUS 19s Mixing bicycle and bus
  ask: Would you cycle part of the way if your travel pass covered a bicycle on the bus?
  choose: Yes | No
  if: TICKET Yes
  if: BUSLANE Yes
  if: BIKERACK Yes
  also: commute cycling

# It follows a question for people who never go in, and another for people who drive in.
PARKSAVED 16s Parking saved at home
  ask: Has working at home saved you enough in parking to make up for missing colleagues?
  choose: Yes | No
  if: ISOLATION Often | Sometimes
  if: PARKING I pay
  also: commute remote car

# Someone could reach this, though nobody in the sample does.
LATECYCLE 17s Cycling to work after 70
  ask: Has an electric bicycle helped you to keep riding to work?
  choose: Yes | No
  if: AGE 70..99
  if: MODE Bicycle
  also: commute older

== Education

SCHOOL 6s Goes to school
  ask: Do you go to school, or are you taught at home?
  choose: At school (96) | At home (4)
  if: AGE 5..15
  also: children

SCHOOLTRIP 12s Getting to school
  ask: How do you usually get to school?
  choose: On foot (45) | Car (35) | Bus (16) | Bicycle (4)
  if: SCHOOL At school
  also: children travel

HOMEWORK 15s Homework
  ask: About how many hours did you spend on homework last week?
  number: 20 hours, usually 5
  if: AGE 11..99
  if: SCHOOL At school
  also: children

DEGREE 34s Highest qualification
  ask: Which is the highest of these qualifications that you hold?
  choose: None (12) | School exams (38) | A trade (18) | A degree (32)
  if: AGE 21..99
  also: university

FIELD 16s Uses their degree
  ask: Does your job make use of the subject that you studied?
  choose: Yes (58) | No (42)
  if: ACTIVITY Employee | Self-employed
  if: DEGREE A degree
  also: university skills

FEES 20s Paying for study
  ask: What is the main way that your course is being paid for?
  choose: It’s free (35) | A loan (40) | My family (25)
  if: ACTIVITY Studying
  also: student university

# School is only asked about up to 15, and work only from 16.
TERMJOB 13s Job in term time
  ask: Does your job ever make you late for school?
  choose: Yes | No
  if: ACTIVITY Employee
  if: SCHOOL At school
  also: children work

== Family

PARENT 8s Has children at home
  ask: Are you the parent or guardian of a child under 16 who lives here?
  choose: Yes | No
  if: AGE 16..99

YOUNGEST 6s Youngest child
  ask: How old is your youngest child?
  number: 15 years, usually 6
  if: PARENT Yes
  also: children

CHILDCARE 24s Childcare
  ask: Who mainly looks after your youngest child while you’re at work?
  choose: A nursery or club (42) | Relatives (30) | My partner (18) | A childminder (10)
  if: ACTIVITY Employee | Self-employed
  if: YOUNGEST 0..11
  also: children

CARECOST 21s Cost of childcare
  ask: How easy or hard is it to meet the cost of that childcare?
  choose: Easy (20) | Manageable (45) | Hard (35)
  if: CHILDCARE A nursery or club | A childminder
  also: children money

DROPOFF 14s Drop-off on the way to work
  ask: Do you drop a child off on your way to work?
  choose: Yes (48) | No (52)
  if: PLACE Always away | Partly at home
  if: YOUNGEST 0..11
  also: commute commuting children school run

CHORES 28s Sharing the housework
  ask: Between you and your partner, who does more of the cooking and cleaning?
  choose: I do (42) | They do (23) | About the same (35)
  if: PARTNER Yes

CARER 19s Unpaid care
  ask: Do you look after anyone, unpaid, because of their illness, disability or old age?
  choose: Yes (15) | No (85)
  if: AGE 16..99
  also: caring

CAREWORK 23s Caring and work
  ask: Have you cut your hours or turned down a job because of the care that you give?
  choose: Yes (38) | No (62)
  if: ACTIVITY Employee | Self-employed
  if: CARER Yes

== Health

HEALTH 8s General health
  ask: How is your health in general?
  choose: Good | Fair | Poor

ILLNESS 15s Long-term condition
  ask: Do you have a condition or an illness that has lasted for a year or more?
  choose: Yes | No
  also: disability

LIMITS 18s Limits on daily life
  ask: How much does that condition reduce your ability to do everyday things?
  choose: A lot (25) | A little (42) | Not at all (33)
  if: ILLNESS Yes
  also: disability

ADJUSTED 25s Adjustments at work
  ask: Has your employer changed anything about your job because of your condition?
  choose: Yes (40) | No (60)
  if: ACTIVITY Employee
  if: LIMITS A lot | A little
  also: disability

DOCTOR 12s Saw a doctor
  ask: Have you spoken to a doctor about your own health in the last month?
  choose: Yes (27) | No (73)

WAIT 13s Wait for an appointment
  ask: How many days did you have to wait for that appointment?
  number: 60 days, usually 7
  if: DOCTOR Yes
  also: doctor

SMOKES 7s Smoking
  ask: Do you smoke cigarettes at all nowadays?
  choose: Yes (14) | No (86)
  if: AGE 18..99

QUIT 14s Tried to stop smoking
  ask: Have you made a serious attempt to stop smoking in the last year?
  choose: Yes (36) | No (64)
  if: SMOKES Yes

WELLBEING 75s Wellbeing scale
  ask: Over the last two weeks, how often have you felt each of these seven ways?
  choose: Mostly well (55) | Mixed (33) | Mostly low (12)
  if: AGE 16..99
  also: mental happiness

FALLS 12s Falls
  ask: Have you had a fall in the last year, even one that didn’t hurt you?
  choose: Yes (28) | No (72)
  if: AGE 65..99
  also: older

== Housing

TENURE 13s Owns or rents
  ask: Does your household own this home or rent it?
  choose: Own outright (30) | Mortgage (32) | Private rent (22) | Social rent (16)
  if: HOLDER Yes
  also: tenure

BEDROOMS 9s Bedrooms
  ask: How many bedrooms are there for your household’s own use?
  number: 8 bedrooms, usually 3
  if: HOLDER Yes
  also: crowding

RENT 27s Rent
  ask: About what share of your household’s income goes on rent?
  number: 100 percent, usually 33
  if: TENURE Private rent | Social rent
  also: money cost

REPAIRS 17s Landlord’s repairs
  ask: The last time that something needed mending, did your landlord see to it in good time?
  choose: Yes (60) | No (40)
  if: TENURE Private rent | Social rent

MORTGAGE 22s Mortgage rate
  ask: Is the interest on your mortgage fixed, or can it change?
  choose: Fixed (74) | Variable (26)
  if: TENURE Mortgage
  also: money

# It's meant for people who part own and part rent, but TENURE takes only one answer.
PARTOWN 18s Shared ownership
  ask: Which is the bigger burden, your rent or the interest on your mortgage?
  choose: The rent | The mortgage
  if: RENT 25..100
  if: MORTGAGE Variable

WARM 11s Keeping warm
  ask: Can your household afford to keep this home warm enough in winter?
  choose: Yes (84) | No (16)
  if: HOLDER Yes
  also: heating energy

CUTBACK 30s Going without for heating
  ask: What have you mainly cut back on in order to pay for heating?
  choose: Food (35) | Going out (45) | Travel (20)
  if: WARM No
  also: energy money

== Money

PAY 42s Take-home pay
  ask: Which of these bands was your last month’s pay in, after tax?
  choose: Lowest (25) | Lower (30) | Higher (28) | Highest (17)
  if: ACTIVITY Employee
  also: income earnings wages

FARESHARE 20s Travel costs against pay
  ask: Out of that pay, about what share goes on getting to work?
  number: 50 percent, usually 8
  if: MODE Car | Bus | Train
  if: PAY Lowest | Lower
  also: commute commuting fares

PENSIONPLAN 16s Saving for a pension
  ask: Are you paying into a pension at the moment?
  choose: Yes (72) | No (28)
  if: AGE 22..66
  if: ACTIVITY Employee | Self-employed
  also: retirement

PENSION 36s Income in retirement
  ask: Which of these is the largest part of your income?
  choose: State pension (55) | Work pension (35) | Savings (10)
  if: ACTIVITY Retired
  also: older

SHOCK 14s An unexpected bill
  ask: Could your household pay an unexpected bill the size of a month’s income?
  choose: Yes (64) | No (36)
  if: HOLDER Yes
  also: savings

ARREARS 24s Behind with bills
  ask: Are you behind with any of the bills on this card?
  choose: Yes (30) | No (70)
  if: SHOCK No
  also: debt

== Internet

ONLINE 7s Uses the internet
  ask: Have you used the internet in the last three months, on any device?
  choose: Yes | No
  if: AGE 8..99
  also: online digital

OFFLINE 26s Reasons for staying offline
  ask: What is the main reason that you don’t use the internet?
  choose: No need (45) | Too hard (35) | Too costly (20)
  if: ONLINE No
  also: digital

BANKING 9s Online banking
  ask: Do you do any of your banking online or in an app?
  choose: Yes (82) | No (18)
  if: AGE 16..99
  if: ONLINE Yes
  also: money digital

SCREENS 18s Children’s screen time
  ask: About how many hours do you spend online on a school day?
  number: 12 hours, usually 3
  if: SCHOOL At school
  if: ONLINE Yes

SIGNAL 12s Connection for work
  ask: Is your connection at home good enough for the work that you do there?
  choose: Yes (80) | No (20)
  if: PLACE Partly at home | Always at home
  if: ONLINE Yes
  also: remote broadband
