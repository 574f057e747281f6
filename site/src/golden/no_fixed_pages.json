{"cover":{"title":"Booking site audit","client":"Skerray Ferries","auditor":"Imani Ross","is_example":true},"audit":{"checks":[[1,{"code":"1.1.1","title":"Non-text content"}],[2,{"code":"1.2.2","title":"Captions"}],[3,{"code":"1.3.1","title":"Info and relationships"}],[4,{"code":"1.4.3","title":"Contrast"}],[5,{"code":"1.4.10","title":"Reflow"}],[6,{"code":"2.1.1","title":"Keyboard"}],[7,{"code":"2.4.2","title":"Page titled"}],[8,{"code":"2.4.7","title":"Focus visible"}],[9,{"code":"2.5.8","title":"Target size"}],[10,{"code":"3.3.1","title":"Error identification"}],[11,{"code":"3.3.2","title":"Labels or instructions"}],[12,{"code":"4.1.2","title":"Name, role, value"}]],"components":[[13,{"name":"Icon button","parts":[]}],[14,{"name":"Text field","parts":[]}],[15,{"name":"Main menu","parts":[]}],[16,{"name":"Site header","parts":[15]}],[17,{"name":"Site footer","parts":[]}],[18,{"name":"Date picker","parts":[13]}],[19,{"name":"Sailing search","parts":[18,14]}],[20,{"name":"Passenger form","parts":[18,14]}],[21,{"name":"Fare table","parts":[13]}],[22,{"name":"Card payment","parts":[14]}],[23,{"name":"Route map","parts":[]}]],"pages":[[24,{"name":"Home","address":"/","parts":[16,19,17]}],[25,{"name":"Timetables","address":"/timetables","parts":[16,18,21,17]}],[26,{"name":"Search results","address":"/book/sailings","parts":[16,19,21,17]}],[27,{"name":"Passenger details","address":"/book/passengers","parts":[16,20,17]}],[28,{"name":"Payment","address":"/book/payment","parts":[16,22,17]}],[29,{"name":"Confirmation","address":"/book/done","parts":[16,17]}],[30,{"name":"Sign in","address":"/account/sign-in","parts":[16,14,17]}],[31,{"name":"My bookings","address":"/account/bookings","parts":[16,17]}],[32,{"name":"Change booking","address":"/account/bookings/change","parts":[16,19,20,17]}],[33,{"name":"Service updates","address":"/updates","parts":[16,17]}],[34,{"name":"Island guide","address":"/islands/skerray","parts":[16,23,19,17]}],[35,{"name":"Contact us","address":"/contact","parts":[16,14,17]}]],"journeys":[[36,{"name":"Book a crossing","steps":[{"page":24,"action":"Choose a route and a day"},{"page":26,"action":"Pick a sailing"},{"page":27,"action":"Say who's traveling"},{"page":28,"action":"Pay by card"},{"page":29,"action":"Get the tickets"}]}],[37,{"name":"Change a booking","steps":[{"page":30,"action":"Enter a password"},{"page":31,"action":"Find the trip"},{"page":32,"action":"Move the date"}]}],[38,{"name":"Show my tickets","steps":[{"page":30,"action":"Enter a password"},{"page":31,"action":"Open the tickets"}]}],[39,{"name":"Ask about a cancellation","steps":[{"page":33,"action":"Read the notice"},{"page":35,"action":"Send a question"}]}]],"results":[[[{"page":24},1],"passed"],[[{"page":24},2],"not_applicable"],[[{"page":24},3],"passed"],[[{"page":24},4],"passed"],[[{"page":24},5],"passed"],[[{"page":24},6],"passed"],[[{"page":24},7],"passed"],[[{"page":24},8],"passed"],[[{"page":24},9],"passed"],[[{"page":24},10],"not_applicable"],[[{"page":24},11],"not_applicable"],[[{"page":24},12],"passed"],[[{"page":25},1],"passed"],[[{"page":25},2],"not_applicable"],[[{"page":25},3],"passed"],[[{"page":25},4],"passed"],[[{"page":25},5],"passed"],[[{"page":25},6],"passed"],[[{"page":25},7],"passed"],[[{"page":25},8],"passed"],[[{"page":25},9],"passed"],[[{"page":25},10],"not_applicable"],[[{"page":25},11],"not_applicable"],[[{"page":25},12],"passed"],[[{"page":26},1],"passed"],[[{"page":26},2],"not_applicable"],[[{"page":26},3],"passed"],[[{"page":26},4],"passed"],[[{"page":26},5],"passed"],[[{"page":26},6],"passed"],[[{"page":26},7],"passed"],[[{"page":26},8],"passed"],[[{"page":26},9],"passed"],[[{"page":26},10],"not_applicable"],[[{"page":26},11],"not_applicable"],[[{"page":26},12],"passed"],[[{"page":27},1],"passed"],[[{"page":27},2],"not_applicable"],[[{"page":27},3],"passed"],[[{"page":27},4],"passed"],[[{"page":27},5],"passed"],[[{"page":27},6],"passed"],[[{"page":27},7],"passed"],[[{"page":27},8],"passed"],[[{"page":27},9],"passed"],[[{"page":27},10],"not_applicable"],[[{"page":27},11],"not_applicable"],[[{"page":27},12],"passed"],[[{"page":28},1],"passed"],[[{"page":28},2],"not_applicable"],[[{"page":28},3],"passed"],[[{"page":28},4],"passed"],[[{"page":28},5],"passed"],[[{"page":28},6],"passed"],[[{"page":28},7],"passed"],[[{"page":28},8],"passed"],[[{"page":28},9],"passed"],[[{"page":28},10],"not_applicable"],[[{"page":28},11],"not_applicable"],[[{"page":28},12],"passed"],[[{"page":29},1],"passed"],[[{"page":29},2],"not_applicable"],[[{"page":29},3],"passed"],[[{"page":29},4],"passed"],[[{"page":29},5],"passed"],[[{"page":29},6],"passed"],[[{"component":23},2],"not_applicable"],[[{"page":29},8],"passed"],[[{"page":29},9],"passed"],[[{"page":29},10],"not_applicable"],[[{"page":29},11],"not_applicable"],[[{"page":29},12],"passed"],[[{"page":30},1],"passed"],[[{"page":30},2],"not_applicable"],[[{"page":30},3],"passed"],[[{"page":30},4],"passed"],[[{"page":30},5],"passed"],[[{"page":30},6],"passed"],[[{"page":30},7],"passed"],[[{"page":30},8],"passed"],[[{"page":30},9],"passed"],[[{"page":30},10],"not_applicable"],[[{"page":30},11],"not_applicable"],[[{"page":30},12],"passed"],[[{"page":31},1],"passed"],[[{"page":31},2],"not_applicable"],[[{"page":31},3],"passed"],[[{"page":31},4],"passed"],[[{"component":23},12],"passed"],[[{"component":23},11],"not_applicable"],[[{"page":31},7],"passed"],[[{"page":31},8],"passed"],[[{"component":23},10],"not_applicable"],[[{"page":31},10],"not_applicable"],[[{"page":31},11],"not_applicable"],[[{"page":31},12],"passed"],[[{"page":32},1],"passed"],[[{"page":32},2],"not_applicable"],[[{"page":32},3],"passed"],[[{"page":32},4],"passed"],[[{"page":32},5],"passed"],[[{"page":32},6],"passed"],[[{"page":32},7],"passed"],[[{"page":32},8],"passed"],[[{"page":32},9],"passed"],[[{"page":32},10],"not_applicable"],[[{"page":32},11],"not_applicable"],[[{"page":32},12],"passed"],[[{"page":33},1],"passed"],[[{"page":33},2],"not_applicable"],[[{"page":33},3],"passed"],[[{"page":33},4],"passed"],[[{"page":33},5],"passed"],[[{"page":33},6],"passed"],[[{"page":33},7],"passed"],[[{"page":33},8],"passed"],[[{"page":33},9],"passed"],[[{"page":33},10],"not_applicable"],[[{"page":33},11],"not_applicable"],[[{"page":33},12],"passed"],[[{"page":34},1],"passed"],[[{"page":34},2],"not_applicable"],[[{"page":34},3],"passed"],[[{"page":34},4],"passed"],[[{"page":34},5],"passed"],[[{"page":34},6],"passed"],[[{"page":34},7],"passed"],[[{"page":34},8],"passed"],[[{"page":34},9],"passed"],[[{"page":34},10],"not_applicable"],[[{"page":34},11],"not_applicable"],[[{"page":34},12],"passed"],[[{"page":35},1],"passed"],[[{"page":35},2],"not_applicable"],[[{"page":35},3],"passed"],[[{"page":35},4],"passed"],[[{"page":35},5],"passed"],[[{"page":35},6],"passed"],[[{"page":35},7],"passed"],[[{"page":35},8],"passed"],[[{"page":35},9],"passed"],[[{"page":35},10],"not_applicable"],[[{"page":35},11],"not_applicable"],[[{"page":35},12],"passed"],[[{"component":13},1],"passed"],[[{"component":13},2],"not_applicable"],[[{"component":13},3],"passed"],[[{"component":13},4],"passed"],[[{"component":13},5],"passed"],[[{"component":13},6],"passed"],[[{"component":13},7],"not_applicable"],[[{"component":13},8],"passed"],[[{"component":13},9],"passed"],[[{"component":13},10],"not_applicable"],[[{"component":13},11],"not_applicable"],[[{"component":23},8],"passed"],[[{"component":14},1],"passed"],[[{"component":14},2],"not_applicable"],[[{"component":14},3],"passed"],[[{"component":14},4],"passed"],[[{"component":14},5],"passed"],[[{"component":14},6],"passed"],[[{"component":14},7],"not_applicable"],[[{"component":14},8],"passed"],[[{"component":14},9],"passed"],[[{"component":14},10],"passed"],[[{"component":14},11],"passed"],[[{"component":14},12],"passed"],[[{"component":15},1],"passed"],[[{"component":15},2],"not_applicable"],[[{"component":15},3],"passed"],[[{"component":15},4],"passed"],[[{"component":15},5],"passed"],[[{"component":15},6],"passed"],[[{"component":15},7],"not_applicable"],[[{"component":15},8],"passed"],[[{"component":15},9],"passed"],[[{"component":15},10],"not_applicable"],[[{"component":15},11],"not_applicable"],[[{"component":15},12],"passed"],[[{"component":16},1],"passed"],[[{"component":16},2],"not_applicable"],[[{"component":16},3],"passed"],[[{"component":16},4],"passed"],[[{"component":16},5],"passed"],[[{"component":16},6],"passed"],[[{"component":16},7],"not_applicable"],[[{"component":16},8],"passed"],[[{"component":16},9],"passed"],[[{"component":16},10],"not_applicable"],[[{"component":16},11],"not_applicable"],[[{"component":16},12],"passed"],[[{"component":17},1],"passed"],[[{"component":17},2],"not_applicable"],[[{"component":17},3],"passed"],[[{"component":17},4],"passed"],[[{"component":17},5],"passed"],[[{"component":17},6],"passed"],[[{"component":17},7],"not_applicable"],[[{"component":22},12],"passed"],[[{"component":17},9],"passed"],[[{"component":17},10],"not_applicable"],[[{"component":17},11],"not_applicable"],[[{"component":17},12],"passed"],[[{"component":18},1],"passed"],[[{"component":18},2],"not_applicable"],[[{"component":18},3],"passed"],[[{"component":18},4],"passed"],[[{"component":18},5],"passed"],[[{"component":23},6],"passed"],[[{"component":18},7],"not_applicable"],[[{"component":18},8],"passed"],[[{"component":18},9],"passed"],[[{"component":18},10],"not_applicable"],[[{"component":18},11],"not_applicable"],[[{"component":18},12],"passed"],[[{"component":19},1],"passed"],[[{"component":19},2],"not_applicable"],[[{"component":19},3],"passed"],[[{"component":19},4],"passed"],[[{"component":19},5],"passed"],[[{"component":19},6],"passed"],[[{"component":19},7],"not_applicable"],[[{"component":19},8],"passed"],[[{"component":19},9],"passed"],[[{"component":19},10],"not_applicable"],[[{"component":19},11],"not_applicable"],[[{"component":19},12],"passed"],[[{"component":20},1],"passed"],[[{"component":20},2],"not_applicable"],[[{"component":20},3],"passed"],[[{"component":20},4],"passed"],[[{"component":20},5],"passed"],[[{"component":20},6],"passed"],[[{"component":20},7],"not_applicable"],[[{"component":20},8],"passed"],[[{"component":20},9],"passed"],[[{"component":20},10],"not_applicable"],[[{"component":20},11],"not_applicable"],[[{"component":20},12],"passed"],[[{"component":21},1],"passed"],[[{"component":21},2],"not_applicable"],[[{"component":23},4],"passed"],[[{"component":21},4],"passed"],[[{"component":23},7],"not_applicable"],[[{"component":21},6],"passed"],[[{"component":21},7],"not_applicable"],[[{"component":21},8],"passed"],[[{"component":21},9],"passed"],[[{"component":21},10],"not_applicable"],[[{"component":21},11],"not_applicable"],[[{"component":21},12],"passed"],[[{"component":22},1],"passed"],[[{"component":22},2],"not_applicable"],[[{"component":22},3],"passed"],[[{"component":22},4],"passed"],[[{"component":22},5],"passed"],[[{"component":22},6],"passed"],[[{"component":22},7],"not_applicable"],[[{"component":22},8],"passed"],[[{"component":22},9],"passed"],[[{"component":23},3],"passed"],[[{"component":22},11],"passed"],[[{"component":17},8],"passed"]],"exceptions":[[{"page":25,"component":18,"check":6},{"outcome":"passed","reason":"Here it falls back to the browser's own date field","waives":[1]}]],"findings":[[1,{"stet_version":2,"checks":[6],"place":{"shared":18},"fault":{"title":"Calendar days can't be reached by keyboard","severity":"critical","detail":"Tab skips the calendar and the arrow keys do nothing, so no date can be chosen without a mouse. Make the days a grid that the arrow keys move through."},"retests":[],"also_reported_as":[],"before_merge":[]}],[2,{"stet_version":2,"checks":[12],"place":{"shared":13},"fault":{"title":"Icon buttons have no accessible name","severity":"serious","detail":"A screen reader says only “button”. Give each one a name that says what it does."},"retests":[{"day":"2026-12-07","page":"Home","is_fixed":false,"note":"The tooltips aren't exposed as names","answers":{"day":"2026-12-02","note":"Tooltips added"}}],"also_reported_as":[],"before_merge":[]}],[3,{"stet_version":2,"checks":[3],"place":{"shared":21},"fault":{"title":"Fares aren't tied to their headers","severity":"moderate","detail":"The table is made of divs, so a price is read out with no sailing or ticket type."},"retests":[],"also_reported_as":[],"before_merge":[]}],[4,{"stet_version":2,"checks":[10],"place":{"shared":22},"fault":{"title":"A declined card gets only a red border","severity":"critical","detail":"Nothing says what went wrong, on the screen or to a screen reader."},"retests":[],"also_reported_as":[],"before_merge":[]}],[5,{"stet_version":2,"checks":[4],"place":{"local":[24,15]},"fault":{"title":"Menu links fade into the harbor photo","severity":"moderate","detail":"White text on the sky measures 1.9:1. On other pages the menu has a solid background."},"retests":[],"also_reported_as":[],"before_merge":[]}],[6,{"stet_version":2,"checks":[1],"place":{"shared":23},"fault":{"title":"The route map has no text alternative","severity":"serious","detail":""},"retests":[],"also_reported_as":[],"before_merge":[]}],[7,{"stet_version":2,"checks":[7],"place":{"page":29},"fault":{"title":"The page's title is “Untitled”","severity":"minor","detail":""},"retests":[],"also_reported_as":[],"before_merge":[]}],[8,{"stet_version":2,"checks":[8],"place":{"shared":17},"fault":{"title":"Footer links hide the focus outline","severity":"serious","detail":""},"retests":[{"day":"2026-12-07","page":"Home","is_fixed":true,"note":"","answers":{"day":"2026-12-02","note":"Removed outline: none"}}],"also_reported_as":[],"before_merge":[]}]],"next_id":40,"next_finding":9},"claims":[[1,{"day":"2026-12-14","note":"Arrow keys added in release 4.2"}],[3,{"day":"2026-12-14","note":"Rebuilt as a real table"}],[4,{"day":"2026-12-16","note":""}]],"retesting_on":24}