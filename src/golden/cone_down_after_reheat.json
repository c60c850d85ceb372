{"stet_version":2,"began":"2027-01-06T06:00:00Z","speed":1,"last_reading":{"boot":"earlier","uptime":60,"date":"2027-01-06T23:49:00Z"},"firing":{"plan":{"stages":[{"temperature":540.0,"rate":150},{"temperature":600.0,"rate":60},{"temperature":1220.0,"rate":100},{"temperature":1220.0,"rate":100,"soak":1200},{"temperature":1000.0,"rate":150},{"temperature":1000.0,"rate":150,"soak":1800},{"temperature":800.0,"rate":100}],"limits":{"bands":[{"low":540.0,"high":600.0,"rate":60},{"low":0.0,"high":2000.0,"rate":150}],"tolerance":5.0,"continue_within":{"degrees":15.0,"time":600},"reheat_rate":80,"give_up_past":{"degrees":300.0,"time":10800}},"cooling_stage":4,"aim":{"cone":"cone_6","accepted":90}},"course":{"stage":7,"soaked":0.0,"target":800.0,"is_given_up":false},"temperature":800.0,"age":64140.0,"events":[{"at":0,"temperature":20.0,"what":"started"},{"at":12510.0,"temperature":540.0,"what":{"stage_ended":[0,0.0]}},{"at":16110.0,"temperature":600.0,"what":{"stage_ended":[1,0.0]}},{"at":21540.0,"temperature":516.043,"what":{"resumed":{"last_temperature":650.813,"last_course":{"stage":2,"soaked":0.0,"target":651.646,"is_given_up":false},"outage":{"away":{"time":3600.0,"is_known":true},"total_away":3600.0,"heat_lost":134.77,"was_cooling":false,"heat_work":0.0},"decision":"reheat","revised":{"stage":2,"soaked":0.0,"target":516.043,"is_given_up":false,"reheat_to":650.813}}}},{"at":49050.0,"temperature":1220.0,"what":{"stage_ended":[2,0.0]}},{"at":49830.0,"temperature":1220.0,"what":{"cone_down":[{"stage":3,"soaked":780.0,"target":1220.0,"is_given_up":false},{"stage":4,"soaked":0.0,"target":1220.0,"is_given_up":false}]}},{"at":55110.0,"temperature":1000.0,"what":{"stage_ended":[4,0.0]}},{"at":56910.0,"temperature":1000.0,"what":{"stage_ended":[5,1800.0]}},{"at":64140.0,"temperature":800.0,"what":{"stage_ended":[6,0.0]}}],"time_away":3600.0,"heat_work":1581.566507,"time_forgiven":0.0,"hottest":800.0}}