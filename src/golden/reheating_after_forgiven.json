{"began":"2027-01-07T20:21:16.270867Z","speed":600,"last_reading":{"boot":"earlier","uptime":587.533535,"date":"2027-01-07T20:22:03.405222Z"},"firing":{"plan":{"stages":[{"temperature":550.000,"rate":300},{"temperature":550.000,"rate":300,"soak":3600},{"temperature":500.000,"rate":100}],"limits":{"bands":[{"low":0.000,"high":2000.000,"rate":300}],"tolerance":5.000,"continue_within":{"degrees":15.000,"time":900},"reheat_rate":80,"give_up_past":{"degrees":300.000,"time":10800},"forgiveness":{"below":600.000,"time":18000}},"cooling_stage":2},"course":{"stage":1,"soaked":960,"target":376.539,"reheat_to":550.000,"is_given_up":false},"temperature":375.873,"age":28280.6124,"events":[{"at":0,"temperature":20.000,"what":"started"},{"at":6516.1548,"temperature":550.000,"what":{"stage_ended":[0,0]}},{"at":25031.4798,"temperature":178.078,"what":{"resumed":{"last_temperature":550.000,"last_course":{"stage":1,"soaked":960,"target":550.000,"is_given_up":false},"outage":{"away":{"time":17540.9706,"is_known":true},"total_away":0,"heat_lost":371.922,"was_cooling":false,"heat_work":0},"decision":"forgive","revised":{"stage":1,"soaked":960,"target":178.078,"is_given_up":false}}}},{"at":25247.9928,"temperature":190.578,"what":{"resumed":{"last_temperature":188.078,"last_course":{"stage":1,"soaked":960,"target":190.578,"is_given_up":false},"outage":{"away":{"time":65.3136,"is_known":true},"total_away":0,"heat_lost":359.422,"was_cooling":false,"heat_work":0},"decision":"forgive","revised":{"stage":1,"soaked":960,"target":190.578,"is_given_up":false}}}},{"at":28249.9734,"temperature":375.873,"what":{"resumed":{"last_temperature":385.578,"last_course":{"stage":1,"soaked":960,"target":388.078,"is_given_up":false},"outage":{"away":{"time":605.5926,"is_known":true},"total_away":605.5926,"heat_lost":174.127,"was_cooling":false,"heat_work":0},"decision":"reheat","revised":{"stage":1,"soaked":960,"target":375.873,"reheat_to":550.000,"is_given_up":false}}}}],"time_away":605.5926,"heat_work":0,"time_forgiven":17606.2842,"hottest":550.000}}