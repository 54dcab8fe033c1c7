// The rosters that several files of tests share. They're written for `planned(:no_jobs)`.

pub const usual = """
  Zone,Route,Name,Email,Job,Spot,Phone
  harbor,,Annie,ANN@example.com,Counter,,555-0101
  Station,"Main St, then the yard",Ed,ed@example.com,counter,,
  station,,,cy@example.com,decoy,Ticket hall,
  Harbor,,Flo,flo@example.com,decoy,"The ""blue"" bench",
  Park
  """

// The same, with tabs, a byte-order mark and Windows line ends.
pub fn usual_with_tabs(bench: Str = `"The ""blue"" bench"`) -> Text {
  lines: List<Text> = [
    "\u{feff}Zone\tRoute\tName\tEmail\tJob\tSpot\tPhone",
    "harbor\t\tAnnie\tANN@example.com\tCounter\t\t555-0101",
    "Station\tMain St, then the yard\tEd\ted@example.com\tcounter\t\t",
    "station\t\t\tcy@example.com\tdecoy\tTicket hall\t",
    "Harbor\t\tFlo\tflo@example.com\tdecoy\t{bench}\t",
    "Park",
  ]
  lines.join("\r\n") + "\r\n"
}

// The count once it has imported that.
pub const usual_contents: List<Text> = [
  "Harbor ()",
  `Harbor: Flo at The "blue" bench`,
  "Harbor: ann",
  "Park ()",
  "Station (Main St, then the yard)",
  "Station: Ed",
  "Station: cy at Ticket hall",
]

// Whom that import mails. Ed and Flo are invited too.
pub const usual_mail: List<Text> = ["ann", "cy", "ed", "ed", "flo", "flo"]

// Its row for Kim takes her to be a coordinator.
pub const faulty = """
  zone,name,email,job,spot
  Park,Gus,gus@example.com,counter,

  Harbor,,bo@example.com,counter,
  Harbor,,BO@example.com,decoy,Steps
  Harbor,,kim@example.com,counter,
  Harbor,,di@example.com,decoy,
  Harbor,,hal@example.com,counter,
  Harbor,Ivy,ivy@,counter,
  Harbor,,ann@example.com,driver,
  ,,cy@example.com,counter,
  """
