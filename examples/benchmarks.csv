mark,height
Harbor,3.4120
Summit,61.8750
