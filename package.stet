stet 55

foreign demo/drives trusted
