{"id":"4d018cef-5a6c-42cb-968b-ed6d63e8f957","place":"/contests/CONTEST/marking/STATION/BO#mark sheet for retake 1","path":"/contests/CONTEST/marking/STATION/BO","key":"33,BO,1[]","presets":[],"changes":[[[],"{\"kind\":\"record\",\"isOptional\":true,\"names\":[\"mark\",\"missed_steps\",\"feedback\"],\"parts\":[{\"kind\":\"number\",\"isOptional\":false,\"names\":[],\"parts\":[],\"rowKey\":null,\"hasPassword\":false},{\"kind\":\"list\",\"isOptional\":false,\"names\":[],\"parts\":[{\"kind\":\"text\",\"isOptional\":false,\"names\":[],\"parts\":[],\"rowKey\":null,\"hasPassword\":false}],\"rowKey\":null,\"hasPassword\":false},{\"kind\":\"text\",\"isOptional\":false,\"names\":[],\"parts\":[],\"rowKey\":null,\"hasPassword\":false}],\"rowKey\":null,\"hasPassword\":false}",[5,"","",null,false,[[0,"","",null,false,[]],[0,"","",null,false,[]],[0,"","",null,false,[]]],[[0,"","",null,false,[]],[0,"","",null,false,[]],[0,"","",null,false,[]]]],[5,"","",null,false,[[0,"7","7",null,false,[]],[0,"","",null,false,[]],[0,"","",null,false,[]]],[[0,"","",null,false,[]],[0,"","",null,false,[]],[0,"","",null,false,[]]]]]],"fields":{"missed_steps":[],"mark":[{"label":"Mark, out of 100","text":"7"}],"feedback":[]},"changedAt":1803891601151}
{"id":"b4df3143-1c2f-46b1-a28b-4d50d8d78a8b","place":"/contests/CONTEST/marking/STATION/ANN#mark sheet","path":"/contests/CONTEST/marking/STATION/ANN","key":"33,ANN,0[]","presets":[],"changes":[[[],"{\"kind\":\"record\",\"isOptional\":true,\"names\":[\"mark\",\"missed_steps\",\"feedback\"],\"parts\":[{\"kind\":\"number\",\"isOptional\":false,\"names\":[],\"parts\":[],\"rowKey\":null,\"hasPassword\":false},{\"kind\":\"list\",\"isOptional\":false,\"names\":[],\"parts\":[{\"kind\":\"text\",\"isOptional\":false,\"names\":[],\"parts\":[],\"rowKey\":null,\"hasPassword\":false}],\"rowKey\":null,\"hasPassword\":false},{\"kind\":\"text\",\"isOptional\":false,\"names\":[],\"parts\":[],\"rowKey\":null,\"hasPassword\":false}],\"rowKey\":null,\"hasPassword\":false}",[5,"","",null,false,[[0,"","",null,false,[]],[0,"","",null,false,[]],[0,"","",null,false,[]]],[[0,"","",null,false,[]],[0,"","",null,false,[]],[0,"","",null,false,[]]]],[5,"","",null,false,[[0,"20","20",null,false,[]],[0,"","",null,false,[[0,"Checks identity","Checks identity",null,false,[]]]],[0,"","",null,false,[]]],[[0,"","",null,false,[]],[0,"","",null,false,[]],[0,"","",null,false,[]]]]]],"fields":{"missed_steps":[{"label":"Tick any safety step that they missed","text":"Checks identity"}],"mark":[{"label":"Mark, out of 100","text":"20"}],"feedback":[]},"changedAt":1803891601047}
