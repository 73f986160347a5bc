svg { display: block; width: 100%; }

.floor { fill: #22393d; }
.floor.pale { fill: #274146; }
