phrase,waiting_on
awaiting tenant,tenant
waiting on tenant,tenant
no access,tenant
left voicemail for tenant,tenant
awaiting approval,office
quote received,office
awaiting parts,contractor
awaiting quote,contractor
quote approved,contractor
booked,contractor
rebooked,contractor
job complete,closed
