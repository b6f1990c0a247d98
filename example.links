# Each device begins with its base, and then has its links as it would publish them.

@base <coap://[2001:db8::1]>
</sensors/temp>;rt="temperature-c";if="sensor";obs;title="Hall, north; by the stairs",
</sensors/light>;rt="light-lux";if="sensor"

@base <coap://lamp.local/v1/>
<state>;rt="light dimmer";if="actuator";ct=0;title="The \"reading\" lamp",
<../manual>;anchor="state";rel="describedby"
