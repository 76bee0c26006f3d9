.topic { white-space: normal; overflow-wrap: anywhere }
