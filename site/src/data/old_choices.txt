AGE
HOLDER: Yes | No
PARTNER: Yes | No
BORN: Yes | No
LANGUAGE: Yes | No
ACTIVITY: Employee | Self-employed | Looking for work | Studying | Retired | At home
OCCUPATION: Office | Care or teaching | Shop or service | Trade | Driving or factory
HOURS
MOREHOURS: Yes | No
CONTRACT: Permanent | Fixed term | Casual
SHIFTS: Yes | No
STAFF: On my own | I have employees
SEARCH: Answered adverts | Asked friends | Used an agency
PLACE: Always away | Partly at home | Always at home
DESK: Yes | No
ISOLATION: Often | Sometimes | Never
MODE: Car | Bus | Train | Bicycle | On foot
JOURNEY
DAYS
STRAIN: My job | My home | Neither
PARKING: Free at work | I pay | On the street
CARSHARE: Yes | No
SWITCH: More buses | Lower fares | Safer cycling | Nothing would
TICKET: Yes | No
BUSLANE: Yes | No
BIKERACK: Yes | No
BIKEBUS: Yes | No
PARKSAVED: Yes | No
LATECYCLE: Yes | No
SCHOOL: At school | At home
SCHOOLTRIP: On foot | Car | Bus | Bicycle
HOMEWORK
DEGREE: None | School exams | A trade | A degree
FIELD: Yes | No
FEES: It’s free | A loan | My family
TERMJOB: Yes | No
PARENT: Yes | No
YOUNGEST
CHILDCARE: A nursery or club | Relatives | My partner | A childminder
CARECOST: Easy | Manageable | Hard
DROPOFF: Yes | No
CHORES: I do | They do | About the same
CARER: Yes | No
CAREWORK: Yes | No
HEALTH: Good | Fair | Poor
ILLNESS: Yes | No
LIMITS: A lot | A little | Not at all
ADJUSTED: Yes | No
DOCTOR: Yes | No
WAIT
SMOKES: Yes | No
QUIT: Yes | No
WELLBEING: Mostly well | Mixed | Mostly low
FALLS: Yes | No
TENURE: Own outright | Mortgage | Private rent | Social rent
BEDROOMS
RENT
REPAIRS: Yes | No
MORTGAGE: Fixed | Variable
PARTOWN: The rent | The mortgage
WARM: Yes | No
CUTBACK: Food | Going out | Travel
PAY: Lowest | Lower | Higher | Highest
FARESHARE
PENSIONPLAN: Yes | No
PENSION: State pension | Work pension | Savings
SHOCK: Yes | No
ARREARS: Yes | No
ONLINE: Yes | No
OFFLINE: No need | Too hard | Too costly
BANKING: Yes | No
SCREENS
SIGNAL: Yes | No
